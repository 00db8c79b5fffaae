#!/bin/bash
# Tries the built program's commands on a real disk. The scripts named linked_*.sh try links.
set -eu
. "$(dirname "$0")/helpers.sh"

preview_says_why_a_booking_is_refused() {
  write_ramen_mall
  expect_exit 1 "$PROGRAM" preview mall --date 2999-01-31
  expect_text out 'B3, Tora (ramen): needs 1 x 15 s, but 改札 has 10 s unbooked'
}
check preview_says_why_a_booking_is_refused

prepare_replaces_the_old_loops() {
  write_ramen_mall
  expect_exit 1 "$PROGRAM" prepare mall cards --date 2999-01-31
  expect_copies cards/screens/改札 001_非常口.png 002_take.mp4 003_非常口.png 004_tora.mp4
  expect_exit 0 "$PROGRAM" prepare mall/ cards/ --date 2999-02-01
  expect_copies cards/screens/改札 001_非常口.png 002_非常口.png 003_tora.mp4
}
check prepare_replaces_the_old_loops

the_longest_name_still_gets_its_number() {
  local long
  long=$(printf 'あ%.0s' {1..83})ab.mp4
  write_ramen_mall
  mv mall/clips/tora.mp4 "mall/clips/$long"
  write_sheet bookings <<< "B2,Tora,$long,15,1,east,2027-01-01,2999-02-28"
  expect_exit 0 "$PROGRAM" prepare mall mall/cards --date 2999-02-01
  cmp mall/cards/screens/改札/003_あ*.mp4 "mall/clips/$long"
}
check the_longest_name_still_gets_its_number

# A real folder has a size, so it can't pass for an empty file.
only_a_plain_file_is_a_clip() {
  local make=$1
  write_ramen_mall
  expect_exit 0 "$PROGRAM" prepare mall cards --date 2999-02-01
  rm mall/clips/tora.mp4
  "$make" mall/clips/tora.mp4
  expect_exit 1 "$PROGRAM" prepare mall cards --date 2999-02-01
  expect_text out 'clips/tora.mp4 is missing or empty'
  expect_copies cards/screens/改札 001_非常口.png 002_非常口.png
}
check only_a_plain_file_is_a_clip mkdir
check only_a_plain_file_is_a_clip mkfifo

to_a_full_disk() { "$@" > /dev/full; }

lost_output_only_changes_an_exit_code_of_0() {
  write_ramen_mall
  expect_exit 1 to_a_full_disk "$PROGRAM" prepare mall cards --date 2999-01-31
  [ ! -s err ]
  expect_copies cards/screens/改札 001_非常口.png 002_take.mp4 003_非常口.png 004_tora.mp4
  expect_exit 101 to_a_full_disk "$PROGRAM" prepare mall cards --date 2999-02-01
  expect_text err "couldn't write its standard output"
  expect_copies cards/screens/改札 001_非常口.png 002_非常口.png 003_tora.mp4

  write_sheet screens <<< 改札,east,10
  expect_exit 2 to_a_full_disk "$PROGRAM" outlook mall --date 2999-02-01
  [ ! -s err ]
}
check lost_output_only_changes_an_exit_code_of_0

a_missing_mall_is_refused() {
  expect_exit 2 "$PROGRAM" preview missing
  expect_text err 'no such file or folder'
}
check a_missing_mall_is_refused

help_shows_the_usage() {
  expect_exit 0 "$PROGRAM" --help
  expect_text out usage
}
check help_shows_the_usage
