#!/bin/bash
# Runs an outlook over 7,000 years, with 4,001 stretches, through the built program. Planning each
# of its 2.5 million days would take many minutes.
set -eu
. "$(dirname "$0")/helpers.sh"

# Makes a mall with one screen, and the bookings on standard input.
write_mall() {
  write_sheet bookings "$@"
  write_sheet screens <<< gate,east,60
  write_sheet shops <<< Books,
  write_sheet notices < /dev/null
  write_clips a.mp4
}

each_of_2000_sales_pushes_a_long_booking_out() {
  {
    for year in {3000..8999..3}; do echo "S$year,Books,a.mp4,10,2,all,$year-07-01,$year-07-03"; done
    echo Long,Books,a.mp4,10,5,all,3000-01-01,9999-12-31
  } | write_mall
  expect_exit 1 timeout 60 "$PROGRAM" outlook mall --date 3000-01-01
  [ "$(grep -c 'new loop$' out)" = 4001 ]
  grep -qx '  Long, Books: 2550697 of 2556697 days, dropped on 3000-07-01' out
  grep -qx 'Placed 2000 of 2001 bookings in full from 3000-01-01 to 9999-12-31.' out
}
check each_of_2000_sales_pushes_a_long_booking_out

listing_all_seven_weekdays_adds_no_stretch() {
  write_mall weekdays <<< 'Long,Books,a.mp4,10,1,all,3000-01-01,9999-12-31,mon;tue;wed;thu;fri;sat;sun'
  expect_exit 0 timeout 60 "$PROGRAM" outlook mall --date 3000-01-01
  [ "$(grep -c ' loop$' out)" = 1 ]
}
check listing_all_seven_weekdays_adds_no_stretch

# The last 400 years are exactly 20,871 weeks, from a Saturday.
weekends_add_two_stretches_a_week() {
  write_mall weekdays <<< 'Long,Books,a.mp4,10,1,all,3000-01-01,9999-12-31,sat;sun'
  expect_exit 0 timeout 60 "$PROGRAM" outlook mall --date 9600-01-01
  [ "$(grep -c 'new loop$' out)" = 41742 ]
  grep -qx '  Long, Books: 41742 of 41742 days' out
}
check weekends_add_two_stretches_a_week
