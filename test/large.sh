#!/bin/sh
# Runs a heavily overbooked mall, with 60 screens, 300 shops and 2,000 bookings, through the built
# program. Then it checks the folders themselves against the rules.
set -eu

mkdir -p mall/clips
awk 'BEGIN {
  print "screen,zone,seconds" > "mall/screens.csv"
  for (i = 0; i < 60; i++) print "s" i ",z" i % 12 "," 600 + i % 5 * 150 > "mall/screens.csv"

  # Two shops in three are in category 0, so separators are scarce.
  print "shop,category" > "mall/shops.csv"
  for (i = 0; i < 300; i++) {
    category[i] = i % 3 ? 0 : i % 20
    print "shop" i ",c" category[i] > "mall/shops.csv"
  }

  # A clip is named ID_SHOP_CATEGORY_SECONDS_PLAYS_STATE, so that a listing shows all of them.
  print "id,clip,seconds,plays,zones,from,until,required" > "mall/notices.csv"
  print "N," clip("N_public_public_10_4_live") ",10,4,all,2027-01-01,,yes" > "mall/notices.csv"
  print "id,shop,clip,seconds,plays,zones,from,until" > "mall/bookings.csv"
  for (i = 0; i < 2000; i++) {
    shop = i % 299; seconds = 5 + i % 5 * 5; plays = i % 7 ? 1 : 4; is_live = i % 11
    name = clip("B" i "_" shop "_" category[shop] "_" seconds "_" plays (is_live ? "_live" : "_expired"))
    zones = i % 97 ? "z" i % 12 ";z" int(i / 12) % 12 : "all"
    print "B" i ",shop" shop "," name "," seconds "," plays "," zones ",2027-01-01," \
      (is_live ? "2999-01-01" : "2998-12-31") > "mall/bookings.csv"
  }
}

function clip(name) {
  print name > ("mall/clips/" name)
  close("mall/clips/" name)
  return name
}'

code=0
"$PROGRAM" prepare mall cards --date 2999-01-01 > report || code=$?
[ "$code" = 1 ]

for screen in $(seq 0 59); do
  ls "cards/screens/s$screen" | awk -F_ -v screen="$screen" '
    function refuse(why) { print "screen " screen ": " why; exit 1 }
    { shop[NR] = $3; category[NR] = $4; seconds += $5; promised[$2] = $6; count[$2]++ }
    $7 != "live" { refuse($0 " has expired") }
    END {
      limit = 600 + screen % 5 * 150
      if (seconds > limit || seconds < 570) refuse("the loop lasts " seconds " s")
      if (count["N"] != 4) refuse("the required notice is short")
      for (id in count) if (count[id] != promised[id]) refuse(id " plays " count[id] " times")
      for (at = 1; at <= NR; at++) {
        following = at % NR + 1
        if (category[at] == category[following] && shop[at] != shop[following]) {
          refuse("competitors meet at " at)
        }
      }
    }'
done

# The outlook gives the same refusals for that day, after which nothing is booked.
code=0
"$PROGRAM" outlook mall --date 2999-01-01 --until 9999-12-31 > ahead || code=$?
[ "$code" = 1 ]
sed -n 's/^  Not placed: /  /p' ahead > refusals
grep '^  B' report | cmp - refusals
