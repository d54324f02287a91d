#!/bin/sh
# A move in the largest plan asks whether a group of children is due over a hundred million times.
# In JavaScript a slice is an object, and the whole page makes them with one helper. Chromium slows
# that down for each kind of list that it has seen, so a slice in this loop lets unrelated code slow
# a move. This reads the page's JavaScript for such slices, and times nothing.
set -eu

# Prints the lines of a function's JavaScript that make a slice.
slices_in() {
  code=$(stet asm "$1" site/src/app.stet)
  printf '%s\n' "$code" | grep -F '$part(' || true
}

found=$(slices_in Group.is_due)
if [ -n "$found" ]; then
  printf 'A slice is made for each group at each visit:\n%s\n' "$found"
  exit 1
fi
