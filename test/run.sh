#!/bin/sh
# Runs the built program, $PROGRAM, with its Rust module, on large screens.
set -eu
. "$(dirname "$0")/helpers.sh"

grid() {
  awk 'BEGIN { for (i = 0; i < 3000; i++) print "cell" i, i % 60 * 30, int(i / 60) * 30, 20, 20 }'
}

# A grid of 3,000 is connected already.
grid | to_layout > grid.json
expect_exit 0 grid.json
expect_line 'Changed links: none'
expect_line ' +most keypresses +108 +108'

# Usage: pinned_grid STEP
# The same grid, with each arrow pinned to the cell that's STEP away, or to none if there isn't one.
pinned_grid() {
  grid
  awk -v step="$1" '
    function pin(i, arrow, across, down,  x, y, to) {
      x = i % 60 + across * step
      y = int(i / 60) + down * step
      to = x >= 0 && x < 60 && y >= 0 && y < 50 ? "cell" (y * 60 + x) : "(none)"
      print "pin", "cell" i, arrow, to
    }
    BEGIN {
      for (i = 0; i < 3000; i++) {
        pin(i, "up", 0, -1); pin(i, "down", 0, 1); pin(i, "left", -1, 0); pin(i, "right", 1, 0)
      }
    }'
}

pinned_grid 1 | to_layout > pinned.json
expect_exit 0 pinned.json
expect_line ' +cell2999 +up +cell2939 +cell2939'
expect_line 'Changed links: none'
timeout 30 "$PROGRAM" --as-pins pinned.json > saved
echo "{\"pins\":$(pinned_grid 1 | to_pins)}" | cmp - saved

# If the pins skip cells or lead nowhere, all are in the way but the 220 that face an edge.
for step in 2 60; do
  pinned_grid $step | to_layout > refused.json
  expect_exit 5 refused.json
  expect_line ' +cell0 +right +(cell2|\(none\)) +cell1'
  [ "$(wc -l < out)" -eq $((2 + 12000 - 220)) ] || { echo "$(wc -l < out) lines"; exit 1; }
done

# Each of 400 forms has a small link that the old arrows pass over, and takes one change to mend.
awk 'BEGIN {
  for (i = 0; i < 400; i++) {
    print "field" i, 0, i * 400, 300, 30
    print "link" i, 200, i * 400 + 40, 100, 20
    print "button" i, 0, i * 400 + 80, 300, 30
  }
}' | to_layout > forms.json
expect_exit 0 forms.json
expect_line 'Stranded by the new links: none'
changed_links > changes
awk 'BEGIN { for (i = 0; i < 400; i++) print "field" i, "down", "button" i, "link" i }' | diff - changes

# Each of 750 cards holds a close button, and a picture that holds a zoom button.
awk 'BEGIN {
  for (i = 0; i < 750; i++) {
    x = i % 30 * 220
    y = int(i / 30) * 170
    print "card" i, x, y, 200, 150
    print "close" i, x + 170, y + 6, 24, 24
    print "picture" i, x + 10, y + 10, 150, 100
    print "zoom" i, x + 80, y + 50, 24, 24
  }
}' | to_layout > cards.json
expect_exit 0 cards.json
expect_line 'Stranded by the new links: none'

# No arrow can lead from one of these to another.
awk 'BEGIN { for (i = 0; i < 500; i++) print "layer" i, 0, 0, 20, 20 }' | to_layout > stack.json
expect_exit 1 stack.json
expect_line ' +layer499 +no way in or back'

# 1,200 hidden controls are parked in a corner. Only the grid's 1,000 up and left arrows face them.
awk 'BEGIN {
  for (i = 0; i < 500; i++) print "cell" i, 50 + i % 20 * 50, 50 + int(i / 20) * 30, 45, 25
  for (i = 0; i < 1200; i++) print "hidden" i, 0, 0, 1, 1
}' | to_layout > parked.json
expect_exit 1 parked.json
still_stranded > stranded
awk 'BEGIN { for (i = 1000; i < 1200; i++) print "  hidden" i "  no way in" }' | diff - stranded

# Counting the ones that are left stranded keeps the search from saving time by giving up.
expect_stranded() {
  expect_exit $(($1 > 0)) "$2"
  left=$(still_stranded | wc -l)
  [ "$left" -eq "$1" ] || { echo "$2: $left are stranded, not $1"; exit 1; }
}

random='
  function below(limit) { seed = seed * 16807 % 2147483647; return seed % limit }
  function scatter(count,  i) {
    for (i = 0; i < count; i++) {
      print "loose" i, below(1000), below(1000), 20 + below(180), 15 + below(45)
    }
  }'

# Usage: expect_piles PILES SPREAD CONTROLS STRANDED
# Draws overlapping piles among scattered controls. A control is less than SPREAD from its pile's
# corner. If too many share a center, the search runs out of safe changes.
expect_piles() {
  awk -v piles="$1" -v spread="$2" -v count="$3" "$random"'
    BEGIN {
      seed = 1000 * piles + spread
      scatter(count * 13 / 70)
      for (i = 0; i < count * 57 / 70; i++) {
        shift = i % piles * 7
        print "piled" i, 500 + shift + below(spread), 500 + shift + below(spread), 40, 20
      }
    }' | to_layout > "piles-$1-$2.json"
  expect_stranded "$4" "piles-$1-$2.json"
}

expect_piles 1 1 700 330
expect_piles 1 12 700 0
expect_piles 2 1 700 0
expect_piles 3 4 490 0
expect_piles 5 1 700 0

# Hidden controls of two sizes in one corner have two centers, and take many risky changes.
awk "$random"'
  BEGIN {
    seed = 1
    scatter(60)
    for (i = 0; i < 240; i++) print "hidden" i, 0, 0, i % 10 ? 40 : 80, 20
  }' | to_layout > two-sizes.json
expect_stranded 74 two-sizes.json
