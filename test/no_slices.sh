#!/bin/sh
# A move in the largest plan asks whether a group of children is due over a hundred million times.
# In JavaScript a slice is an object, and the whole page makes them with one helper. Chromium slows
# that down for each kind of list that it has seen, so a slice in this loop lets unrelated code slow
# a move. This reads the page's JavaScript for such slices, and times nothing.
set -eu

# Prints a function's name for each line that makes a slice, in one of the rules' modules.
slices_in() {
  listing=$(stet asm "site/src/rules/$1.stet" -v)

  # The list calls Group.is_due `register_Group_is_due$eds4bks45`.
  names=$(echo "$listing" | sed -nE "s/^$1_(.*)\\$.*/\1/p" | sed -E 's/^([A-Z][A-Za-z]*)_/\1./')
  [ -n "$names" ]
  for name in $names; do
    code=$(stet asm "$name" site/src/app.stet -v)
    printf '%s\n' "$code" | sed -nE "s/.*\\\$part(Checked)?\(.*/$name/p"
  done
}

# These two have all that a visit does to a group.
found=$(slices_in course; slices_in register)

# hold_visit makes one before its loop. Finding that one shows that slices can still be seen.
if [ "$found" != Register.hold_visit ]; then
  printf 'Just one slice was expected, in Register.hold_visit. These were found:\n%s\n' "$found"
  exit 1
fi
