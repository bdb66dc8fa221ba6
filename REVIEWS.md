# Reviews

## 2027-01-09, at 5778e38
One bug, of speed. I saw no wrong link or count, and no panic. Rectangles are x, y, width, height.

### Bug: refusing the pins on a feed of 1,000 cards takes two minutes
**Input.** One column of 1,000 cards, each with a play button in its middle and a title. Up is
pinned to nothing on the buttons and titles. This prints the layout:

    import json
    parts = [("card", 0, 0, 200, 150), ("play", 80, 55, 40, 40), ("title", 10, 125, 180, 20)]
    print(json.dumps({
        "controls": [dict(id=f"{name}{i}", x=x, y=170 * i + y, width=w, height=h)
                     for i in range(1000) for name, x, y, w, h in parts],
        "pins": [{"from": f"{name}{i}", "arrow": "up", "to": "(none)"}
                 for i in range(1000) for name in ("play", "title")]}))

**Right answer.** One in seconds. TICKET.md asks that of 1,000 cards of three controls. README.md
gives about 3 s for them, or about 30 s for 3,000 controls that pins cut into many parts. This isn't
one of its slow piles, since no more than two controls share a center.

**What it did.** It printed nothing for 108 s, or 116 s with `--two-way`, and then exited with 5 and
a table of two rows. With each button one pixel to the right, the same pins are refused in 0.6 s.
Without the pins, the layout takes 0.6 s too. 250 cards take 3 s, and 500 take 17 s.

### For the owner to decide
README.md or NOTES.md names each of these gaps, so they aren't counted as bugs.

1. **Should one shared center let pins strand a control elsewhere?** To examples/search.json, add
   `video` (400, 0, 40, 32) and `play` (410, 6, 20, 20). That exits with 0. Now pin Right from
   `search` to `go`, Left from `go` to `search`, and Left from `video` and `play` to `go`. The pins
   are accepted with exit code 1, and the links that are printed strand `clear` as well as `play`.
   With `play` at x = 411, they're refused with 5.
2. **Should the report name a return link that's left out?** TICKET.md has no such exception, and it
   happened without a word on 465 of my 12,000 layouts. README.md says to pin the link, but that can
   undo the change that it was to answer. In examples/two-way-left-out.json, pin Down from `title`
   to `photo`, and Up from `photo` goes back to doing nothing. Pinning both arrows works. In 9 of
   the 465, the pin was refused with 5.
3. **Is it acceptable to refuse pins that can be met?** Take a list `a` to `e`, at (0, 0, 100, 30)
   and every 40 below. Pin Down from `a` to `d`, `b` to `c` and `c` to `e`, and Up from `b` and `d`
   to nothing. That exits with 5. With two more pins, Up from `c` to `a` and `e` to `b`, it exits
   with 0. I found a wiring for 3 of about 3,800 refusals.
4. **Or to strand a control that can be reached?** Take `head`, `card1` and `card2`, at
   (0, 0, 200, 150) and every 170 below, with `play1` (80, 225, 40, 40) and `play2`
   (80, 395, 40, 40). Pin Down from `card1` to nothing, and `play2` is stranded, with exit code 1.
   Also pin Down from `head` to `play2` and Up from `play2` to `play1`, and it exits with 0. I found
   a wiring for 10 of about 1,700 runs that exited with 1, and all 10 had pins.

### What I tried
- 12,000 layouts of up to 9 controls, with ties, overlaps, disabled controls and pins, against a
  checker of my own, with and without `--two-way`: directions, kept trips, changes, return links,
  counts, stranded lists, exit codes, and saving the pins and running again.
- 24,000 small lists, grids, forms and nested cards. Refusals and strandings from both sets were
  held against a bounded search for a wiring.
- Speed: 6,000 card screens of 300 controls with patterns of pins, and some 50 larger screens of up
  to 3,000. The grid that README.md puts at 30 s took 41 s, beside three other runs.
- Ids with control characters, quotes, emoji, Hebrew or 100,000 letters; the 32-bit limits; repeated
  keys; JSON that's empty, cut short, doubled or deeply nested; a link, a pipe and a folder as
  input; a full disk; odd values of `--from`; and piping the program into itself.
