# Notes
README.md explains the terms that are used here.

## Open questions
None.

## Rules that must always hold
1. All of this is true of any links that are printed or saved. If my pins would cost me any of it,
   they're refused, and no links are printed.
   - An arrow only takes me to a control that lies in that direction, and never to a disabled one.
   - If I could get from one control to another under the old links, I still can.
   - If no two of my enabled controls have the same center, I can get from every one to every other,
     however they overlap.
2. If my old links connect everything once my pins are in, no other arrow changes.
3. Every pin in force leads exactly where I pinned it.
4. If a run on my layout exits with 0, I can get from every enabled control to every other.
5. A keypress count is the fewest presses that make the trip.
6. When I save, each of my pins is in the list or is named in a warning. If that exits with 0 and I
   use the list as my pins, I get the same links, and none under "Changed links".
7. With `--two-way`, every change that's made without it is still made, and any other arrow that
   differs is a return link. Without it, no return link is made.
8. Ending a detour loses no trip, moves no pin and makes no new detour. A layout with no detour
   keeps its links.

## Other rules
### Directions
- B is *clear* to the right of A if B's center is past A's right edge and A's center is short of B's
  left edge, and likewise for the other arrows. If B is clear of A in any direction, it lies in just
  the directions in which it's clear.
- Otherwise B lies in the direction in which its center is furthest from A's, compared exactly. A
  center that's 82 to the right and 57 above lies to the right, and not up. If the two distances are
  equal and not 0, B lies in both directions.
- Arrows don't wrap around. One with nothing in its direction leaves the focus where it is.

### The old module
- Its score is the gap in the arrow's direction, or 0 if there's none, plus twice the sideways
  distance between the centers. It scores any control that lies in that direction, but only links
  those that are clear of each other, and gives a tie to the earlier one in the file.
- Disabled controls are left out before it's asked, so they have no links of their own, and no old
  trip goes through one.

### What's refused
- A layout is refused if it has an unknown field, a width or a height below 1, or a number that
  isn't a signed 32-bit integer.
- An id is refused if it's blank, or would print as nothing, as `(none)`, the same as another, or
  with two spaces in a row between other characters. Spaces at either end, invisible characters, the
  kind of space and the way that an accent is encoded make no difference to that. Letters of
  different alphabets do, even where they look alike. When two ids would print alike, the refusal
  names both, in the file's order.
- A pin has exactly its three fields, and names controls by their exact ids. `"pins": null` is
  refused. So is a pin with an unknown id, a second pin on one arrow, and a pin in force whose
  target doesn't lie in its direction. Of several bad pins, the first in the file is named.

### Choosing changes
- Of two changes that cost the same, the one with the lower score comes first, and then the earlier
  control's. One control's go in the order up, down, left, right, and then by their targets' order
  in the file.
- A change costs what it adds to the score of its arrow's current link, or its whole score if the
  arrow has none. The search only gives such an arrow a link if that makes a new trip possible.
- A control is asked again when its offer's turn comes, and waits if its price has gone up. A price
  that has gone down isn't noticed any sooner. When the offers run out, all are asked again.
- Risky changes are tried in the file's order, one for each arrow: its cheapest that makes a new
  trip possible. After one is kept, the search starts again from the first arrow, since stranding
  fewer matters more than speed. Needless changes are undone in the file's order too.
- Each detour gets one turn, in the order of "Changed links", and is passed over if it's no longer
  one. A detour that was ended counts as new if a later change would bring it back. An arrow that's
  put back to its old target is no longer a changed link.
- The first changed link that wants an arrow for its return link is the only one that can have it,
  even if the arrow leads back to that control already, or its return link is left out.
- If the return links together lose no trip, all are made. Otherwise they're tried one at a time, in
  the order of their rows, and each is made if it loses none. Those that were passed over are tried
  again until no more can be made.

### What's printed
- The report calls a control stranded if it's outside the largest group whose members all reach each
  other. Of two such groups, the one with the earliest control counts as the largest. A layout with
  no enabled control, or just one, counts as connected.
- Each version's mean and most keypresses cover the trips that are possible under that version.
- "Pinned links" and "Pins set aside" are both printed if the layout has any pin. They, "Pins in the
  way" and the warnings, which come one to a line, follow the order of the pins in the file.
- "Pins in the way" is never empty. Its "unreached" is the lowest-scoring control in that direction
  that the pin's `from` can't reach, or the earliest in the file on a tie.
- `--as-pins` changes no exit code and no refusal, so `--from` is still checked, and refused pins
  still print their table, with no warning.
