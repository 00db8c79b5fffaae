#!/bin/bash
# Wherever a link ties OUT to files that are kept elsewhere, `prepare` refuses and changes nothing.
set -eu
. "$(dirname "$0")/helpers.sh"

# Moves $2 into the folder $3, leaves a link in its place, and tries to prepare the OUT $1.
a_link_is_refused() {
  local cards=$1 moved=$2 place=$3
  write_mall_with_old_loops "$cards"
  mkdir -p "$place"
  mv "$moved" "$place/moved"
  ln -sr "$place/moved" "$moved"
  expect_refusal "$PROGRAM" prepare mall "$cards" --date 2999-01-01
}

for cards in cards mall/cards mall/clips/cards; do
  # Anything that's read may lead to anywhere that's cleared.
  for input in screens.csv shops.csv notices.csv bookings.csv clips clips/exit.png; do
    [ "$input:$cards" != clips:mall/clips/cards ] || continue  # It can't be moved into itself.
    for cleared in screens screens/gate .signloop/new .signloop/old; do
      check a_link_is_refused "$cards" "mall/$input" "$cards/$cleared"
    done
  done

  # Any folder that's written may lead to somewhere else.
  for written in .signloop screens screens/gate; do
    for place in player "$cards/player" mall/player; do
      check a_link_is_refused "$cards" "$cards/$written" "$place"
    done
  done
done

# This shows that it was the links that were refused above.
the_same_mall_is_prepared_with_no_link() {
  local cards=$1
  write_mall_with_old_loops "$cards"
  expect_exit 0 "$PROGRAM" prepare mall "$cards" --date 2999-01-01
  expect_copies "$cards/screens/gate" 001_exit.png
}
check the_same_mall_is_prepared_with_no_link cards
check the_same_mall_is_prepared_with_no_link mall/cards

a_link_among_the_old_loops_is_removed_and_not_followed() {
  write_mall_with_old_loops cards
  mkdir papers
  echo map > papers/map.pdf
  ln -s ../../papers cards/screens/papers
  expect_exit 0 "$PROGRAM" prepare mall cards --date 2999-01-01
  [ ! -L cards/screens/papers ]
  expect_text papers/map.pdf map
}
check a_link_among_the_old_loops_is_removed_and_not_followed

a_link_cannot_hide_the_mall_inside_out() {
  write_mall_with_old_loops cards
  mv mall cards/screens/mall
  ln -s cards/screens/mall shortcut
  expect_refusal "$PROGRAM" prepare shortcut cards --date 2999-01-01
  expect_text err "can't be inside OUT"
}
check a_link_cannot_hide_the_mall_inside_out

a_link_cannot_hide_the_clips_inside_out() {
  write_ramen_mall
  expect_exit 0 "$PROGRAM" prepare mall mall/cards --date 2999-02-01
  mv mall/clips mall/cards/screens/masters
  ln -s cards/screens/masters mall/clips
  expect_refusal "$PROGRAM" prepare mall mall/cards --date 2999-02-01
}
check a_link_cannot_hide_the_clips_inside_out

# Cutting it would leave the player's expired clips playing.
a_link_to_a_players_own_folder_is_not_cut() {
  write_ramen_mall
  expect_exit 0 "$PROGRAM" prepare mall cards --date 2999-02-01
  mv cards/screens/改札 player
  ln -s ../../player cards/screens/改札
  expect_refusal "$PROGRAM" prepare mall cards --date 2999-03-01
  expect_text err 'OUT/screens/改札 is a link'
}
check a_link_to_a_players_own_folder_is_not_cut
