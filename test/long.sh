#!/bin/sh
# Runs an outlook over 7,000 years, with 4,001 stretches, through the built program. Planning each
# of its 2.5 million days would take many minutes.
set -eu

mkdir -p mall/clips
echo clip > mall/clips/a.mp4
printf 'screen,zone,seconds\ngate,east,60\n' > mall/screens.csv
printf 'shop,category\nBooks,\n' > mall/shops.csv
printf 'id,clip,seconds,plays,zones,from,until,required\n' > mall/notices.csv

# Each of 2,000 sales pushes the long booking out for three days.
awk 'BEGIN {
  print "id,shop,clip,seconds,plays,zones,from,until"
  for (year = 3000; year < 9000; year += 3) {
    print "S" year ",Books,a.mp4,10,2,all," year "-07-01," year "-07-03"
  }

  print "Long,Books,a.mp4,10,5,all,3000-01-01,9999-12-31"
}' > mall/bookings.csv

code=0
timeout 60 "$PROGRAM" outlook mall --date 3000-01-01 > ahead || code=$?
[ "$code" = 1 ]
[ "$(grep -c 'new loop$' ahead)" = 4001 ]
grep -qx '  Long, Books: 2550697 of 2556697 days, dropped on 3000-07-01' ahead
grep -qx 'Placed 2000 of 2001 bookings in full from 3000-01-01 to 9999-12-31.' ahead

# Listing all seven weekdays adds no stretch, however long the booking is.
heading=id,shop,clip,seconds,plays,zones,from,until,weekdays
long=Long,Books,a.mp4,10,1,all,3000-01-01,9999-12-31
printf '%s\n' "$heading" "$long,mon;tue;wed;thu;fri;sat;sun" > mall/bookings.csv
timeout 60 "$PROGRAM" outlook mall --date 3000-01-01 > ahead
[ "$(grep -c ' loop$' ahead)" = 1 ]

# Weekends add two a week. The last 400 years are exactly 20,871 weeks, from a Saturday.
printf '%s\n' "$heading" "$long,sat;sun" > mall/bookings.csv
timeout 60 "$PROGRAM" outlook mall --date 9600-01-01 > ahead
[ "$(grep -c 'new loop$' ahead)" = 41742 ]
grep -qx '  Long, Books: 41742 of 41742 days' ahead
