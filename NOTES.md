# Notes

## Open questions
None.

## Rules that must always hold
1. An arrow takes me to a control that lies in that direction.
2. An arrow never takes me to a disabled control.
3. If I could get from one control to another before, I still can.
4. If my old links connect everything once my pins are in, no other arrow changes. So with no pin in
   force, old links that already connected everything don't change at all.
5. If no two of my enabled controls have the same center, I can get from every one to every other,
   however they overlap.
6. A keypress count is the fewest presses that make the trip.
7. If a run on my layout exits with 0, I can get from every enabled control to every other.
8. Every pin in force leads exactly where I pinned it, in whatever links are printed or saved.
9. Pins cost me none of rules 1, 2, 3 and 5. If they would, they're refused, and no links are
   printed.
10. If I save with exit code 0 and use that list as my pins, I get the same links, and none under
    "Changed links".
11. With `--two-way`, every change that's made without it is still made, and any other arrow that
    differs is a return link. Without it, no return link is made.
12. Ending a detour loses no trip, moves no pin and makes no new detour. A layout with no detour
    keeps its links.
13. Each of my pins is in the saved list, or is named in a warning.

## Other rules
- B is *clear* to the right of A if B's center is past A's right edge and A's center is short of B's
  left edge, and likewise for the other arrows. If B is clear of A in any direction, it lies in just
  the directions in which it's clear.
- Otherwise B lies in the direction in which its center is furthest from A's, compared exactly. A
  center that's 82 to the right and 57 above lies to the right, and not up. If the two distances are
  equal and not 0, B lies in both directions.
- Two controls with the same center lie in no direction from each other. Connecting them by way of
  others is a best effort, which can miss a wiring that exists. The command then links what it can,
  names what's left and exits with 1.
- On huge piles, stranding fewer matters more than speed, so the search starts again from the first
  arrow after each risky change.
- The old module is src/old_focus.rs. Its score is the gap in the arrow's direction, or 0 if there's
  none, plus twice the sideways distance between the centers. It only links controls that are clear
  of each other, but it scores any that lies in that direction.
- 0 is the closest score. A negative one gives exit code 4, so a module that goes lower has to have
  its scores shifted. A module that gives an absurdly large link may end the command as a panic.
- Disabled controls are left out before the old module is asked, so they have no links of their
  own, and no old trip goes through one.
- Arrows don't wrap around. One with nothing in its direction leaves the focus where it is.
- The old module may leave an arrow unlinked though something lies that way. It's only given a link
  if that makes a new trip possible, and that change costs the whole score.
- The old module gives a tie to the earlier control in the file. Of two changes that cost the same,
  the one with the lower score comes first, and then the earlier control's. One control's go in the
  order up, down, left, right, and then by their targets' order in the file.
- A control is stranded if it's outside the largest group whose members all reach each other. Of
  two such groups, the one with the earliest control counts as the largest.
- Each version's mean and most keypresses cover the trips that are possible under that version.
- A layout is refused if it has an unknown field, a blank id, a width or a height below 1, or a
  number that isn't a signed 32-bit integer.
- It's also refused if an id would print as `(none)`, as nothing, or the same as another, as `save`
  does with a space after it. The report could then seem to link to a disabled control. Invisible
  characters, the kind of space and the way that an accent is encoded don't tell ids apart. Letters
  of different alphabets do, even where they look alike. When two ids would print alike, the refusal
  names both, in the file's order.
- An id is refused, too, if it would print with two or more spaces in a row between other
  characters, since it would read as two columns. The kind of space and invisible characters make no
  difference here either.
- A layout with no enabled control, or just one, counts as connected.
- A pin names a control by its exact id. All three of its fields are required, and no other is
  allowed. `"pins": null` is refused.
- A pin that's set aside needn't lead in its arrow's direction, but its ids have to exist, and it
  can't share an arrow with another pin. Of several bad pins, the first in the file is named.
- "Old" means the old module's links without pins, in every table and in rule 3. The search starts
  from those links with the pins put in, and never changes or undoes a pinned arrow.
- If two enabled controls share a center, pins are only refused for losing an old trip. Otherwise
  stranding gives exit code 1, even where a pin is the cause.
- "Pins in the way" is never empty. It lists each pin in force that has, in its arrow's direction,
  an enabled control that its `from` can't reach in the outcome. Its "unreached" is the
  lowest-scoring of those, or the earliest in the file on a tie. If it can't be written, the exit
  code is 3.
- "Pinned links" and "Pins set aside" are both printed if the layout has any pin, even one that's
  set aside. They and "Pins in the way" follow the order of the pins in the file.
- `--as-pins` changes no exit code and no refusal, so `--from` is still checked, and refused pins
  still print their table.
- A return link is a changed link, so it also takes the place of a set-aside pin in the saved list.
  Warnings come one to a line, in the order of the pins, and only with a saved list.
- A changed link is a *detour* if its old target is more than 10 presses from its control. Once the
  links are chosen and the pins are judged, each detour gets one turn, in the order of "Changed
  links". If it's still one, it gets the cheapest single change to any unpinned arrow that ends it
  and keeps rule 12, or else it's left. Nothing is undone afterward.
- Such a change costs what it adds to the score of its arrow's current link, and ties are as above.
  If it puts an arrow back to its old target, that arrow is no longer a changed link. A detour that
  was ended counts as new if a later change would bring it back.
- A return link that would lose a trip is left out, and the report doesn't say so.
- If the return links together lose no trip, all are made. Otherwise they're tried one at a time, in
  the order of their rows, and each is made if it loses none. Those that were passed over are tried
  again until no more can be made.
- The first row that wants an arrow is the only one that can have it, even if the arrow leads back
  to that row's control already, or its return link is left out.
- Exit code 0 or 1 always describes the links that are printed or saved. `--two-way` can turn 1 into
  0, but never 0 into 1. It changes no refusal, since pins are judged before detours are ended and
  return links are made.
