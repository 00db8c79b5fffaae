#!/bin/bash
# A clip may be a link within clips/. `prepare` refuses any that leads out, whether or not it's due.
set -eu
. "$(dirname "$0")/helpers.sh"

# Links the clip fair.mp4 to $1, in which HERE stands for the case's folder. Unless $2 is empty, a
# notice with that from, until and weekdays names the clip.
write_mall_with_link() {
  local target=$1 row=$2 folder
  write_mall_with_old_loops cards
  for folder in . mall/clips/sub mall/clips2 cards/screens cards/.signloop/new cards/.signloop/old; do
    mkdir -p "$folder"
    echo fair > "$folder/master"
  done

  ln -s ../../../cards/screens/master mall/clips/sub/onward
  ln -s ../../mall/clips/sub/master cards/screens/back
  ln -s "${target/HERE/"$(pwd -P)"}" mall/clips/fair.mp4
  write_sheet notices weekdays <<< "${row:+F,fair.mp4,5,1,all,${row%,*},no,${row##*,}}"
}

# 1 January 2999 is a Tuesday.
readonly due=2999-01-01,,tue
prepare_tuesday() { "$PROGRAM" prepare mall cards --date 2999-01-01; }

a_link_out_is_refused() {
  write_mall_with_link "$1" "$2"
  expect_refusal prepare_tuesday
  expect_text err clips/fair.mp4
}

a_link_within_plays_when_due() {
  write_mall_with_link "$1" "$2"
  expect_exit 0 prepare_tuesday
  [ "$2" != "$due" ] || cmp master cards/screens/gate/001_fair.mp4
}

a_link_to_no_file_only_matters_when_due() {
  write_mall_with_link "$1" "$2"
  case "$2:$1" in
    "$due:fair.mp4") expect_exit 2 prepare_tuesday ;;
    "$due:"*) expect_exit 1 prepare_tuesday ;;
    *) expect_exit 0 prepare_tuesday ;;
  esac
}

# The row is due, is on its day off, hasn't started, is over or isn't there.
for row in "$due" 2999-01-01,,sat 2999-01-02,, 2998-01-01,2998-12-31, ''; do
  # A link may lead out straight, by another link, there and back, or to nothing.
  for target in ../../cards/screens/master HERE/cards/screens/master \
    ../../cards/screens/gate ../../cards/screens/gate/001_sale.mp4 \
    ../../cards/.signloop/new/master ../../cards/.signloop/old/master \
    sub/onward ../../cards/screens/back ../../cards/screens/gate/001_fair.mp4 \
    .. ../shops.csv ../clips2/master ../../master ../../gone/master
  do
    check a_link_out_is_refused "$target" "$row"
  done

  for target in sub/master sub/../sub/master HERE/mall/clips/sub/master; do
    check a_link_within_plays_when_due "$target" "$row"
  done

  for target in gone exit.png/gone sub . fair.mp4; do
    check a_link_to_no_file_only_matters_when_due "$target" "$row"
  done
done

a_clip_in_out_is_kept_on_the_day_before_its_booking() {
  write_ramen_mall
  write_sheet bookings <<< B4,Take,fair.mp4,5,1,east,2999-03-02,2999-03-31
  expect_exit 0 "$PROGRAM" prepare mall cards --date 2999-03-01
  mkdir cards/screens/masters
  echo only copy > cards/screens/masters/fair.mp4
  ln -s ../../cards/screens/masters/fair.mp4 mall/clips/
  expect_refusal "$PROGRAM" prepare mall cards --date 2999-03-01
  expect_text err clips/fair.mp4
  expect_text mall/clips/fair.mp4 'only copy'
  expect_exit 0 "$PROGRAM" preview mall --date 2999-03-01
}
check a_clip_in_out_is_kept_on_the_day_before_its_booking

link_tora_to_a_private_paper() {
  mkdir papers
  echo map > papers/map.pdf
  ln -sf ../../papers/map.pdf mall/clips/tora.mp4
}

a_link_cannot_put_another_file_on_a_screen() {
  write_ramen_mall
  expect_exit 0 "$PROGRAM" prepare mall cards --date 2999-03-01
  link_tora_to_a_private_paper
  expect_refusal "$PROGRAM" prepare mall cards --date 2999-02-01
  expect_copies cards/screens/改札 001_非常口.png 002_非常口.png
}
check a_link_cannot_put_another_file_on_a_screen

a_link_out_stops_the_outlook_like_the_preview_if_a_day_needs_it() {
  write_ramen_mall
  link_tora_to_a_private_paper
  expect_exit 2 "$PROGRAM" preview mall --date 2027-01-01
  mv err preview-err
  expect_exit 2 "$PROGRAM" outlook mall --date 2026-12-01 --until 2027-01-01
  cmp err preview-err
  [ ! -s out ]
  expect_exit 0 "$PROGRAM" outlook mall --date 2026-12-01 --until 2026-12-31
  expect_exit 0 "$PROGRAM" outlook --until 9999-12-31 --date 2999-03-01 mall
}
check a_link_out_stops_the_outlook_like_the_preview_if_a_day_needs_it
