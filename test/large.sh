#!/bin/bash
# Runs a heavily overbooked mall, with 60 screens, 300 shops and 2,000 bookings, through the built
# program. Then it checks the folders themselves against the rules.
set -eu
. "$(dirname "$0")/helpers.sh"

for i in {0..59}; do echo "s$i,z$((i % 12)),$((600 + i % 5 * 150))"; done | write_sheet screens

# Two shops in three are in category 0, so separators are scarce.
for i in {0..299}; do category[i]=$((i % 3 ? 0 : i % 20)); done
for i in {0..299}; do echo "shop$i,c${category[i]}"; done | write_sheet shops

# A clip is named ID_SHOP_CATEGORY_SECONDS_PLAYS_STATE, so that a listing shows all of them.
write_sheet notices <<< N,N_public_public_10_4_due,10,4,all,2027-01-01,,yes
for i in {0..1999}; do
  shop=$((i % 299)) seconds=$((5 + i % 5 * 5)) plays=$((i % 7 ? 1 : 4))
  if ((i % 97)); then zones="z$((i % 12));z$((i / 12 % 12))"; else zones=all; fi
  if ((i % 11)); then state=due until=2999-01-01; else state=expired until=2998-12-31; fi
  clip=B${i}_${shop}_${category[shop]}_${seconds}_${plays}_$state
  echo "B$i,shop$shop,$clip,$seconds,$plays,$zones,2027-01-01,$until"
done | write_sheet bookings
write_clips N_public_public_10_4_due $(tail -n +2 mall/bookings.csv | cut -d, -f3)

expect_exit 1 "$PROGRAM" prepare mall cards --date 2999-01-01
mv out report

for screen in {0..59}; do
  ls "cards/screens/s$screen" | awk -F_ -v screen="$screen" '
    function refuse(why) { print "screen " screen ": " why; exit 1 }
    { shop[NR] = $3; category[NR] = $4; seconds += $5; promised[$2] = $6; count[$2]++ }
    $7 != "due" { refuse($0 " has expired") }
    END {
      limit = 600 + screen % 5 * 150
      if (seconds > limit || seconds < 570) refuse("the loop lasts " seconds " s")
      if (count["N"] != 4) refuse("the required notice is short")
      for (id in count) if (count[id] != promised[id]) refuse(id " plays " count[id] " times")
      for (at = 1; at <= NR; at++) {
        following = at % NR + 1
        if (category[at] == category[following] && shop[at] != shop[following]) {
          refuse("competitors meet at " at)
        }
      }
    }'
done

# The outlook gives the same refusals for that day, after which nothing is booked.
expect_exit 1 "$PROGRAM" outlook mall --date 2999-01-01 --until 9999-12-31
sed -n 's/^  Not placed: /  /p' out > refusals
grep '^  B' report | cmp - refusals
