# Notes

## Open questions
- **Where is the old Rust module?** SPEC.md speaks of one, and none was given. src/old_focus.rs
  stands in for it, with a score of our choosing: the gap in the arrow's direction, plus twice the
  sideways distance between the centers.
- **What does "lies in that direction" mean?** We say that B lies to the right of A if B's center is
  past A's right edge and A's center is short of B's left edge, and likewise for the other arrows.
  So buttons that share a border are neighbors, but a button lies in no direction from the card
  that holds it.
- **What if the rules can't all be kept?** A control that overlaps all the others can't be linked
  at all. Rules 1 and 2 then win: the command links what it can, names what's left and exits with 1.
  And if the old module gives a link that breaks rule 1, then rules 3 and 4 might demand keeping
  it, so the command names that link and stops.

## Rules that must always hold
1. An arrow takes me to a control that lies in that direction.
2. An arrow never takes me to a disabled control.
3. If I could get from one control to another before, I still can.
4. If my old links already connected everything, none of them changes.
5. If my controls don't overlap, I can get from every one to every other.
6. A keypress count is the fewest presses that make the trip.
