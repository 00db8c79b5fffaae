# What the scripts here share. Each one starts in an empty folder, with the built program in $PROGRAM,
# and works on a mall in mall/.

fail() { echo "$*" >&2; exit 1; }

# write_sheet NAME [MORE_HEADINGS] replaces one of the mall's sheets with the rows on standard input.
write_sheet() {
  local headings
  case $1 in
    screens) headings=screen,zone,seconds ;;
    shops) headings=shop,category ;;
    notices) headings=id,clip,seconds,plays,zones,from,until,required ;;
    bookings) headings=id,shop,clip,seconds,plays,zones,from,until ;;
    *) fail "there's no sheet called $1" ;;
  esac

  mkdir -p mall/clips
  { echo "$headings${2:+,$2}"; cat; } > "mall/$1.csv"
}

# Each clip holds its own name.
write_clips() {
  local clip
  mkdir -p mall/clips
  for clip in "$@"; do echo "$clip" > "mall/clips/$clip"; done
}

# A screen with room for two of its three bookings. B2 alone is left in February 2999. The clips are
# too large to be copied in one piece.
write_ramen_mall() {
  local clip
  write_sheet screens <<< 改札,east,60
  write_sheet shops <<< $'Take,ramen\nTora,ramen'
  write_sheet notices <<< N1,非常口.png,10,2,all,2027-01-01,,yes
  write_sheet bookings <<END
B1,Take,take.mp4,15,1,east,2027-01-01,2999-01-31
B2,Tora,tora.mp4,15,1,east,2027-01-01,2999-02-28
B3,Tora,tora.mp4,15,1,east,2027-01-01,2999-01-31
END
  for clip in 非常口.png take.mp4 tora.mp4; do head -c 300000 /dev/urandom > "mall/clips/$clip"; done
}

# A screen with just a notice, and an OUT at $1 from an earlier run, whose one clip has expired.
write_mall_with_old_loops() {
  write_sheet screens <<< gate,east,60
  write_sheet shops < /dev/null
  write_sheet notices <<< N,exit.png,5,1,all,2027-01-01,,yes
  write_sheet bookings < /dev/null
  write_clips exit.png
  mkdir -p "$1/.signloop" "$1/screens/gate"
  echo sale > "$1/screens/gate/001_sale.mp4"
}

# expect_exit CODE COMMAND... saves what the command prints in the files out and err.
expect_exit() {
  local expected=$1 code=0
  shift
  "$@" > out 2> err || code=$?
  [ "$code" = "$expected" ] || fail "$*: expected exit code $expected, but got $code: $(cat err)"
}

# expect_refusal COMMAND... checks that the command exits with 2, and changes no file or folder.
expect_refusal() {
  local before
  before=$(snapshot)
  expect_exit 2 "$@"
  [ "$(snapshot)" = "$before" ] || fail "$*: it was refused, but changed some files"
}

snapshot() { find . ! -path ./out ! -path ./err -print -type f -exec cksum {} + | sort; }

# expect_text FILE TEXT
expect_text() { grep -qF -- "$2" "$1" || fail "expected '$2' in $1, but got: $(cat "$1")"; }

# expect_copies FOLDER NAME... checks that the folder has just these copies of the mall's clips.
expect_copies() {
  local folder=$1 actual copy
  shift
  actual=$(cd "$folder" && echo *)
  [ "$actual" = "$*" ] || fail "expected $* in $folder, but got $actual"
  for copy in "$@"; do cmp "$folder/$copy" "mall/clips/${copy#*_}"; done
}

# check FUNCTION [ARGUMENT...] runs one case in an empty folder of its own, and names it if it fails.
check() {
  local name=$*
  rm -rf case
  mkdir case
  (
    trap '[ $? = 0 ] || echo "failed: $name" >&2' EXIT
    cd case
    "$@"
  )
}
