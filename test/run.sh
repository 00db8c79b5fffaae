#!/bin/sh
# Tests the output and exit codes of the built program, $PROGRAM. It runs in an empty folder.
set -eu

# Runs a command, saves what it prints in the files out and err, and checks its exit code.
expect_exit() {
  expected_code=$1
  shift
  code=0
  "$@" > out 2> err || code=$?
  if [ "$code" != "$expected_code" ]; then
    echo "$*: expected exit code $expected_code, but got $code: $(cat err)"
    exit 1
  fi
}

expect_text() {
  grep -qF -- "$2" "$1" || { echo "expected '$2' in $1, but got: $(cat "$1")"; exit 1; }
}

mkdir -p mall/clips
printf 'screen,zone,seconds\n改札,east,60\n' > mall/screens.csv
printf 'shop,category\nTake,ramen\nTora,ramen\n' > mall/shops.csv
cat > mall/notices.csv <<END
id,clip,seconds,plays,zones,from,until,required
N1,非常口.png,10,2,all,2027-01-01,,yes
END
cat > mall/bookings.csv <<END
id,shop,clip,seconds,plays,zones,from,until
B1,Take,take.mp4,15,1,east,2027-01-01,2999-01-31
B2,Tora,tora.mp4,15,1,east,2027-01-01,2999-02-28
B3,Tora,tora.mp4,15,1,east,2027-01-01,2999-01-31
END
for clip in 非常口.png take.mp4 tora.mp4; do head -c 300000 /dev/urandom > "mall/clips/$clip"; done

expect_folder() {
  actual=$(cd cards/screens/改札 && echo *)
  [ "$actual" = "$1" ] || { echo "expected $1, but got $actual"; exit 1; }
  for copy in $actual; do cmp "cards/screens/改札/$copy" "mall/clips/${copy#*_}"; done
}

expect_exit 1 "$PROGRAM" preview mall --date 2999-01-31
expect_text out 'B3, Tora (ramen): needs 1 x 15 s, but 改札 has 10 s unbooked'

expect_exit 1 "$PROGRAM" prepare mall cards --date 2999-01-31
expect_folder '001_非常口.png 002_take.mp4 003_非常口.png 004_tora.mp4'

expect_exit 0 "$PROGRAM" prepare mall/ cards/ --date 2999-02-01
expect_folder '001_非常口.png 002_非常口.png 003_tora.mp4'

# A link among the old loops is removed, and not followed.
mkdir papers
echo map > papers/map.pdf
ln -s ../../papers cards/screens/papers
expect_exit 0 "$PROGRAM" prepare mall cards --date 2999-02-01
[ ! -L cards/screens/papers ]
expect_text papers/map.pdf map

# A link doesn't hide that the mall is inside OUT.
cp -R mall cards/screens/mall
ln -s cards/screens/mall shortcut
expect_exit 2 "$PROGRAM" prepare shortcut cards --date 2999-02-01
expect_text err "can't be inside OUT"
diff -r mall cards/screens/mall

# Nor does it hide that just the clips are.
cp -R mall linked
expect_exit 0 "$PROGRAM" prepare linked linked/cards --date 2999-02-01
mv linked/clips linked/cards/screens/masters
ln -s cards/screens/masters linked/clips
expect_exit 2 "$PROGRAM" prepare linked linked/cards --date 2999-02-01
diff -r mall/clips linked/cards/screens/masters

# A clip that's linked into OUT isn't deleted on the day before its booking starts.
cp -R mall early
echo B4,Take,fair.mp4,5,1,east,2999-03-02,2999-03-31 >> early/bookings.csv
expect_exit 0 "$PROGRAM" prepare early early-cards --date 2999-03-01
mkdir early-cards/screens/masters
echo only copy > early-cards/screens/masters/fair.mp4
ln -s ../../early-cards/screens/masters/fair.mp4 early/clips/
expect_exit 2 "$PROGRAM" prepare early early-cards --date 2999-03-01
expect_text err clips/fair.mp4
expect_text early/clips/fair.mp4 'only copy'
expect_exit 0 "$PROGRAM" preview early --date 2999-03-01

# A link to a player's own folder isn't quietly cut, which would leave its expired clips playing.
expect_exit 0 "$PROGRAM" prepare mall shared --date 2999-02-01
mv shared/screens/改札 player
ln -s ../../player shared/screens/改札
expect_exit 2 "$PROGRAM" prepare mall shared --date 2999-03-01
expect_text err 'OUT/screens/改札 is a link'

# A clip whose name is as long as a name can be still gets its number.
cp -R mall wordy
long=$(printf 'あ%.0s' $(seq 83))ab.mp4
mv wordy/clips/tora.mp4 "wordy/clips/$long"
sed "s/tora.mp4/$long/" mall/bookings.csv > wordy/bookings.csv
expect_exit 0 "$PROGRAM" prepare wordy wordy/cards --date 2999-02-01
cmp wordy/cards/screens/改札/003_あ*.mp4 mall/clips/tora.mp4

# Only a plain file is a clip. A real folder has a size, so it can't pass for an empty file.
for make in mkdir mkfifo; do
  rm -r mall/clips/tora.mp4
  $make mall/clips/tora.mp4
  expect_exit 1 "$PROGRAM" prepare mall cards --date 2999-02-01
  expect_text out 'clips/tora.mp4 is missing or empty'
  expect_folder '001_非常口.png 002_非常口.png'
done

# A link out of the mall's folder can't put some other file on a screen.
rm mall/clips/tora.mp4
ln -s ../../papers/map.pdf mall/clips/tora.mp4
expect_exit 2 "$PROGRAM" prepare mall cards --date 2999-02-01
expect_folder '001_非常口.png 002_非常口.png'

# It stops the outlook just as it stops the preview, but only if a day in the range needs it.
expect_exit 2 "$PROGRAM" preview mall --date 2027-01-01
mv err preview-err
expect_exit 2 "$PROGRAM" outlook mall --date 2026-12-01 --until 2027-01-01
cmp err preview-err
[ ! -s out ]
expect_exit 0 "$PROGRAM" outlook mall --date 2026-12-01 --until 2026-12-31
expect_exit 0 "$PROGRAM" outlook --until 9999-12-31 --date 2999-03-01 mall

expect_exit 2 "$PROGRAM" preview missing
expect_text err 'no such file or folder'

expect_exit 0 "$PROGRAM" --help
expect_text out usage
