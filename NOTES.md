# Notes

## Open questions
- **Where is the old Rust module?** SPEC.md speaks of one, and none was given. src/old_focus.rs
  stands in for it, with a score of our choosing: the gap in the arrow's direction, plus twice the
  sideways distance between the centers.
- **What does "lies in that direction" mean?** We say that B lies to the right of A if B's center is
  past A's right edge and A's center is short of B's left edge, and likewise for the other arrows.
  So buttons that share a border are neighbors, but a button lies in no direction from the card
  that holds it. A field with a clear button inside it and one button beside it then can't be
  connected at all. A looser meaning, such as comparing centers alone, would allow more links.
- **What if the rules can't all be kept?** A control that overlaps all the others can't be linked
  at all. Rules 1 and 2 then win: the command links what it can, names what's left and exits with 1.
  And if the old module gives a link that breaks rule 1, then rules 3 and 4 might demand keeping
  it, so the command names that link and stops.
- **Is a best effort enough where controls overlap?** There the search can miss a wiring that
  exists, and then exits with 1. On random piles of 3 to 9 controls that needed mending and could be
  mended, it missed 1 in 150 to 250. An exhaustive search would take exponential time.
- **Should huge piles be quicker, at the price of stranding more?** 1,000 controls, 840 of them in
  three overlapping piles, take about 150 s. Carrying on after each risky change, and not starting
  again from the first arrow, cuts that to 18 s, but strands more on about 1 pile in 900 and fewer
  on 1 in 2,600. We start again.
- **Can the real module give a negative score?** We take 0 as the closest, and the command stops
  with exit code 4 at anything lower. A module that goes lower has to have its scores shifted.

## Rules that must always hold
1. An arrow takes me to a control that lies in that direction.
2. An arrow never takes me to a disabled control.
3. If I could get from one control to another before, I still can.
4. If my old links already connected everything, none of them changes.
5. If my controls don't overlap, I can get from every one to every other.
6. A keypress count is the fewest presses that make the trip.
7. If a run on my layout exits with 0, I can get from every enabled control to every other.

## Other rules
- Disabled controls are left out before the old module is asked, so they have no links of their
  own, and no old trip goes through one.
- Arrows don't wrap around. One with nothing in its direction leaves the focus where it is.
- The old module may leave an arrow unlinked though something lies that way. It's only given a link
  if that makes a new trip possible, and that change costs the whole score.
- The old module gives a tie to the earlier control in the file. Of two changes that cost the same,
  the one with the lower score comes first, and then the earlier control's. One control's go in the
  order up, down, left, right, and then by their targets' order in the file.
- A control is stranded if it's outside the largest group whose members all reach each other. Of
  two such groups, the one with the earliest control counts as the largest.
- Each version's mean and most keypresses cover the trips that are possible under that version.
- A layout is refused if it has an unknown field, a blank id, a width or a height below 1, or a
  number that isn't a signed 32-bit integer.
- It's also refused if an id would print as `(none)`, as nothing, or the same as another, as `save`
  does with a space after it. The report could then seem to link to a disabled control. Invisible
  characters, the kind of space and the way that an accent is encoded don't tell ids apart. Letters
  of different alphabets do, even where they look alike.
- A layout with no enabled control, or just one, counts as connected.
