#!/bin/sh
# Runs the built program, $PROGRAM, on screens of 1,000 cards.
set -eu
. "$(dirname "$0")/helpers.sh"

# Usage: cards COUNT COLUMNS FIRST SECOND
# Each card holds two controls, given as "X Y WIDTH HEIGHT".
cards() {
  awk -v count="$1" -v columns="$2" -v first="$3" -v second="$4" '
    function place(id, rect,  r) {
      split(rect, r)
      print id i, i % columns * 220 + r[1], int(i / columns) * 170 + r[2], r[3], r[4]
    }
    BEGIN {
      for (i = 0; i < count; i++) {
        place("card", "0 0 200 150"); place("first", first); place("second", second)
      }
    }'
}

# If its detour were left, the next photo in this row would be 2,995 presses away.
cards 1000 1000 "10 10 180 100" "174 65 20 20" | to_layout > row.json
expect_exit 0 row.json "--from first0"
expect_line ' +first1 +1 +4'

# Usage: expect_two_way COLUMNS FIRST SECOND ADDED
# On 1,000 such cards, --two-way strands none, keeps every change, and makes ADDED more.
expect_two_way() {
  cards 1000 "$1" "$2" "$3" | to_layout > two-way.json
  expect_exit 0 two-way.json
  changed_links > one-way
  expect_exit 0 two-way.json --two-way
  changed_links | grep -xFf one-way | diff one-way -
  added=$(changed_links | grep -cvxFf one-way)
  [ "$added" -eq "$4" ] || { echo "--two-way made $added more changes, not $4"; exit 1; }
}

# On the first screen, each change gets its return link. On the second, some would lose a trip.
expect_two_way 5 "15 65 180 20" "77 43 24 24" 1000
expect_two_way 2 "6 46 150 100" "15 39 180 20" 499

# Usage: pinned_cards COUNT COLUMNS SECOND ARROW PARTS
# Each card has a button in its exact middle. ARROW is pinned to nothing on these parts of each.
pinned_cards() {
  cards "$1" "$2" "80 55 40 40" "$3"
  awk -v count="$1" -v arrow="$4" -v parts="$5" '
    BEGIN {
      size = split(parts, part)
      for (i = 0; i < count * size; i++) {
        print "pin", part[i % size + 1] int(i / size), arrow, "(none)"
      }
    }'
}

# Each of these cards has a risky change to try, which leads to a change on every card above it.
pinned_cards 1000 1 "10 125 180 20" up "first second" | to_layout > feed.json
for option in "" --two-way; do
  expect_exit 5 feed.json $option
  diff - out << 'END'
Pins in the way
  control    arrow  pinned  unreached
  first999   up     (none)  card998
  second999  up     (none)  card999
END
done

# Usage: expect_in_the_way PINS COLUMNS SECOND ARROW PARTS
# Counting the pins in the way keeps the search from saving time by giving up.
expect_in_the_way() {
  pinned_cards 1000 "$2" "$3" "$4" "$5" | to_layout > "pinned-$4.json"
  expect_exit 5 "pinned-$4.json"
  [ "$(wc -l < out)" -eq $((2 + $1)) ] || { echo "pinned-$4.json: $(wc -l < out) lines"; exit 1; }
}

# On these, thousands of risky changes come to nothing, and most controls can't help.
expect_in_the_way 2998 1 "10 125 180 20" up "card first second"
expect_in_the_way 2999 1 "10 125 180 20" down "card first second"
expect_in_the_way 2997 1000 "80 55 40 40" right "card first second"
