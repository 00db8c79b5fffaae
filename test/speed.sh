#!/bin/bash
# A year's outlook of a busy mall takes no longer than ten previews. The times are the processor's,
# and a preview is timed both before and after, since a shared machine's speed drifts.
set -eu
. "$(dirname "$0")/helpers.sh"

year=2999-01-01,2999-12-31

# Makes a mall with $1 screens and 30 bookings for the year, and adds the rows on standard input.
write_mall() {
  local i
  {
    for i in {0..29}; do echo "B$i,p$i,b$i.mp4,5,3,all,$year,"; done
    cat
  } | write_sheet bookings weekdays
  for ((i = 0; i < $1; i++)); do echo "s$i,z$((i % 12)),600"; done | write_sheet screens
  for i in {0..29}; do echo "p$i,c$((i % 10))"; done | write_sheet shops
  write_sheet notices <<< N1,n.png,10,4,all,2999-01-01,,yes
  write_clips n.png w.mp4 b{0..29}.mp4
}

# Runs the command $1, keeps what it prints in a file of that name, and gives its time.
milliseconds_for() {
  local TIMEFORMAT=%3U
  { time expect_exit 0 "$PROGRAM" "$1" mall --date 2999-01-01 2>&3; } 3>&2 2> spent
  mv out "$1"
  echo $((10#$(tr -cd 0-9 < spent)))
}

expect_quick_outlook() {
  before=$(milliseconds_for preview)
  outlook=$(milliseconds_for outlook)
  after=$(milliseconds_for preview)
  preview=$(((before + after) / 2))
  echo "$1: a preview took $preview ms, and the outlook $outlook ms"
  [ "$outlook" -le $((10 * preview)) ]
}

# The year's day $1, counting from 1.
day() { date -ud "2998-12-31 + $1 days" +%F; }

write_mall 3 <<< "W,p0,w.mp4,15,2,z0,$year,sat;sun"
expect_quick_outlook 'one weekend booking'

# The stretch from day $1 to $2 places $3 bookings, and leaves $4 s on s0. The other loops are $5.
stretch() {
  echo "$(day "$1") to $(day "$2"): placed $3 of $3 bookings"
  echo "  s0: $4 s unbooked, new loop"
  for screen in s1 s2; do echo "  $screen: 110 s unbooked, $5 loop"; done
}

{
  stretch 1 4 30 110 new
  for saturday in {5..362..7}; do
    stretch "$saturday" $((saturday + 1)) 31 80 same
    stretch $((saturday + 2)) $((saturday < 362 ? saturday + 6 : 365)) 30 110 same
  done

  printf '\nBookings:\n'
  for i in {0..29}; do echo "  B$i, p$i (c$((i % 10))): 365 of 365 days"; done
  echo '  W, p0 (c0): 104 of 104 days'
  printf '\nPlaced 31 of 31 bookings in full from 2999-01-01 to 2999-12-31.\n'
} | diff - outlook

# However the rows change, a stretch only costs the loops that are new. Twelve screens keep this
# script short. To time a large mall, run it with SCREENS=60.
screens=${SCREENS:-12}

write_mall "$screens" < <(for week in {1..50}; do
  echo "W$week,p0,w.mp4,15,2,z$((week % 12)),$(day $((week * 7))),$(day $((week * 7 + 6))),"
done)
expect_quick_outlook '50 one-week bookings'

write_mall "$screens" < <(for weekday in mon tue wed thu fri sat sun; do
  echo "$weekday,p0,w.mp4,15,2,z0;z1;z2,$year,$weekday"
done)
expect_quick_outlook 'a booking for each weekday'

write_mall "$screens" <<< "W,p0,w.mp4,15,2,all,$year,sat;sun"
expect_quick_outlook 'weekends on every screen'
