#!/bin/sh
# Wherever a link ties OUT to files that are kept elsewhere, `prepare` refuses and changes nothing.
set -eu

# Makes a mall, and loops in $out whose one clip has expired.
start_again() {
  rm -rf site
  mkdir -p site/mall/clips "site/$out/.signloop" "site/$out/screens/gate"
  printf 'screen,zone,seconds\ngate,east,60\n' > site/mall/screens.csv
  printf 'shop,category\n' > site/mall/shops.csv
  printf 'id,shop,clip,seconds,plays,zones,from,until\n' > site/mall/bookings.csv
  printf 'id,clip,seconds,plays,zones,from,until,required\n' > site/mall/notices.csv
  printf 'N,exit.png,5,1,all,2027-01-01,,yes\n' >> site/mall/notices.csv
  echo exit > site/mall/clips/exit.png
  echo sale > "site/$out/screens/gate/001_sale.mp4"
}

snapshot() { (find site; find site -type f -exec cksum {} +) | sort; }

failures=0

# Moves $1 into the folder $2, leaves a link in its place, and tries to prepare.
try_link() {
  start_again
  mkdir -p "site/$2"
  mv "site/$1" "site/$2/moved"
  ln -sr "site/$2/moved" "site/$1"
  before=$(snapshot)
  code=0
  "$PROGRAM" prepare site/mall "site/$out" --date 2999-01-01 > said 2>&1 || code=$?
  if [ "$code" != 2 ] || [ "$(snapshot)" != "$before" ]; then
    echo "with $1 linked into $2, expected exit code 2 and no change, but got $code"
    failures=$((failures + 1))
  fi
}

for out in cards mall/cards mall/clips/cards; do
  # Anything that's read may lead to anywhere that's cleared.
  for input in screens.csv shops.csv notices.csv bookings.csv clips clips/exit.png; do
    [ "$input:$out" != clips:mall/clips/cards ] || continue  # It can't be moved into itself.
    for cleared in screens screens/gate .signloop/new .signloop/old; do
      try_link "mall/$input" "$out/$cleared"
    done
  done

  # Any folder that's written may lead to somewhere else.
  for written in .signloop screens screens/gate; do
    for place in player "$out/player" mall/player; do try_link "$out/$written" "$place"; done
  done
done

[ "$failures" = 0 ] || { echo "$failures cases failed"; exit 1; }

# With no link, the same mall is prepared. So it was the links that were refused.
for out in cards mall/cards; do
  start_again
  "$PROGRAM" prepare site/mall "site/$out" --date 2999-01-01 > said
  [ "$(ls "site/$out/screens/gate")" = 001_exit.png ]
done

out=cards

# Links the clip fair.mp4 to $1, and prepares a Tuesday. If there's a $2, a notice with those dates
# and weekdays names the clip.
try_clip() {
  start_again
  mkdir -p site/mall/clips/sub site/mall/clips2 site/cards/.signloop/new site/cards/.signloop/old
  for folder in . mall/clips/sub mall/clips2 cards/screens cards/.signloop/new cards/.signloop/old; do
    echo fair > "site/$folder/master"
  done

  ln -s ../../../cards/screens/master site/mall/clips/sub/onward
  ln -s ../../mall/clips/sub/master site/cards/screens/back
  ln -s "$1" site/mall/clips/fair.mp4
  echo id,clip,seconds,plays,zones,required,from,until,weekdays > site/mall/notices.csv
  [ -z "$2" ] || echo "F,fair.mp4,5,1,all,no,$2" >> site/mall/notices.csv
  before=$(snapshot)
  code=0
  "$PROGRAM" prepare site/mall site/cards --date 2999-01-01 > said 2>&1 || code=$?
}

give_up() { echo "with a link to $target and the row '$row', got $code: $(cat said)"; exit 1; }

due=2999-01-01,,tue
for row in "$due" 2999-01-01,,sat 2999-01-02,, 2998-01-01,2998-12-31, ''; do
  # Any way out of clips/ is refused: straight, by another link, there and back, or to nothing.
  for target in ../../cards/screens/master "$(pwd -P)/site/cards/screens/master" \
    ../../cards/screens/gate ../../cards/screens/gate/001_sale.mp4 \
    ../../cards/.signloop/new/master ../../cards/.signloop/old/master \
    sub/onward ../../cards/screens/back ../../cards/screens/gate/001_fair.mp4 \
    .. ../shops.csv ../clips2/master ../../master ../../gone/master
  do
    try_clip "$target" "$row"
    [ "$code" = 2 ] && grep -q clips/fair.mp4 said && [ "$(snapshot)" = "$before" ] || give_up
  done

  # A link within clips/ plays when it's due.
  for target in sub/master sub/../sub/master "$(pwd -P)/site/mall/clips/sub/master"; do
    try_clip "$target" "$row"
    [ "$code" = 0 ] || give_up
    [ "$row" != "$due" ] || cmp site/master site/cards/screens/gate/001_fair.mp4
  done

  # One that stays inside, but leads to no file, only matters when it's due.
  for target in gone exit.png/gone sub . fair.mp4; do
    try_clip "$target" "$row"
    case "$row:$target" in
      "$due:fair.mp4") [ "$code" = 2 ] || give_up ;;
      "$due:"*) [ "$code" = 1 ] || give_up ;;
      *) [ "$code" = 0 ] || give_up ;;
    esac
  done
done
