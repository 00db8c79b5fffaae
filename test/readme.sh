#!/bin/bash
# Each command that README.md shows after a $ prints just what's shown below it.
set -eu
. "$(dirname "$0")/helpers.sh"

project=$(dirname "$0")/..
cp -R "$project/example" .
mkdir tmp
ln -s "$PROGRAM" tmp/signloop

# An example runs from a command to the next line that isn't indented.
awk '/^    \$ / { shown = 1 } /^[^ ]/ { shown = 0 } shown && NF { print substr($0, 5) }' \
  "$project/README.md" > shown
expect_text shown '$ tmp/signloop prepare'

sed -n 's/^\$ //p' shown | while read -r command; do
  echo "\$ $command"
  sh -c "$command" 2>&1 | sed '/^$/d'
done | diff shown -
