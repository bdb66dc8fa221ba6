# Reviews

## 2027-01-09, at 5778e38
One bug, of speed. I saw no wrong link or count, and no panic. Rectangles are x, y, width, height.

### Bug: refusing the pins on a feed of 1,000 cards takes two minutes
**Input.** One column of 1,000 cards, each with a play button in its middle and a title. Up is
pinned to nothing on the buttons and titles. This prints the layout:

    import json
    parts = [("card", 0, 0, 200, 150), ("play", 80, 55, 40, 40), ("title", 10, 125, 180, 20)]
    print(json.dumps({
        "controls": [dict(id=f"{name}{i}", x=x, y=170 * i + y, width=w, height=h)
                     for i in range(1000) for name, x, y, w, h in parts],
        "pins": [{"from": f"{name}{i}", "arrow": "up", "to": "(none)"}
                 for i in range(1000) for name in ("play", "title")]}))

**Right answer.** One in seconds. TICKET.md asks that of 1,000 cards of three controls. README.md
gives about 3 s for them, or about 30 s for 3,000 controls that pins cut into many parts. This isn't
one of its slow piles, since no more than two controls share a center.

**What it did.** It printed nothing for 108 s, or 116 s with `--two-way`, and then exited with 5 and
a table of two rows. With each button one pixel to the right, the same pins are refused in 0.6 s.
Without the pins, the layout takes 0.6 s too. 250 cards take 3 s, and 500 take 17 s.

### For the owner to decide
README.md or NOTES.md names each of these gaps, so they aren't counted as bugs.

1. **Should one shared center let pins strand a control elsewhere?** To examples/search.json, add
   `video` (400, 0, 40, 32) and `play` (410, 6, 20, 20). That exits with 0. Now pin Right from
   `search` to `go`, Left from `go` to `search`, and Left from `video` and `play` to `go`. The pins
   are accepted with exit code 1, and the links that are printed strand `clear` as well as `play`.
   With `play` at x = 411, they're refused with 5.
2. **Should the report name a return link that's left out?** TICKET.md has no such exception, and it
   happened without a word on 465 of my 12,000 layouts. README.md says to pin the link, but that can
   undo the change that it was to answer. In examples/two-way-left-out.json, pin Down from `title`
   to `photo`, and Up from `photo` goes back to doing nothing. Pinning both arrows works. In 9 of
   the 465, the pin was refused with 5.
3. **Is it acceptable to refuse pins that can be met?** Take a list `a` to `e`, at (0, 0, 100, 30)
   and every 40 below. Pin Down from `a` to `d`, `b` to `c` and `c` to `e`, and Up from `b` and `d`
   to nothing. That exits with 5. With two more pins, Up from `c` to `a` and `e` to `b`, it exits
   with 0. I found a wiring for 3 of about 3,800 refusals.
4. **Or to strand a control that can be reached?** Take `head`, `card1` and `card2`, at
   (0, 0, 200, 150) and every 170 below, with `play1` (80, 225, 40, 40) and `play2`
   (80, 395, 40, 40). Pin Down from `card1` to nothing, and `play2` is stranded, with exit code 1.
   Also pin Down from `head` to `play2` and Up from `play2` to `play1`, and it exits with 0. I found
   a wiring for 10 of about 1,700 runs that exited with 1, and all 10 had pins.

### What I tried
- 12,000 layouts of up to 9 controls, with ties, overlaps, disabled controls and pins, against a
  checker of my own, with and without `--two-way`: directions, kept trips, changes, return links,
  counts, stranded lists, exit codes, and saving the pins and running again.
- 24,000 small lists, grids, forms and nested cards. Refusals and strandings from both sets were
  held against a bounded search for a wiring.
- Speed: 6,000 card screens of 300 controls with patterns of pins, and some 50 larger screens of up
  to 3,000. The grid that README.md puts at 30 s took 41 s, beside three other runs.
- Ids with control characters, quotes, emoji, Hebrew or 100,000 letters; the 32-bit limits; repeated
  keys; JSON that's empty, cut short, doubled or deeply nested; a link, a pipe and a folder as
  input; a full disk; odd values of `--from`; and piping the program into itself.

## 2027-01-09, a second review, at 6752f25
One new bug, which is small and rare. I saw no wrong link and no panic. The code is as it was for
the review above, so that one's bug and questions are still open.

### Bug: `--two-way` can change the exit code
**Input.** Run this layout with and without `--two-way`. `b` and `e` share a center.

    {"controls": [
      {"id": "a", "x": 120, "y": 120, "width": 20, "height": 20},
      {"id": "b", "x": 0, "y": 0, "width": 340, "height": 320},
      {"id": "c", "x": 120, "y": 80, "width": 20, "height": 20},
      {"id": "d", "x": 120, "y": 60, "width": 60, "height": 60},
      {"id": "e", "x": 120, "y": 120, "width": 100, "height": 80},
      {"id": "f", "x": 140, "y": 100, "width": 20, "height": 40}],
     "pins": [
      {"from": "c", "arrow": "down", "to": "(none)"},
      {"from": "d", "arrow": "down", "to": "a"},
      {"from": "e", "arrow": "up", "to": "(none)"}]}

**Right answer.** The same exit code both times. NOTES.md says that "`--two-way` changes no exit
code", and so does README.md, under "Going back".

**What it did.** Without the option it exits with 1, and `e` has "no way in". With it, Right from
`a` leads to `e`, none is stranded, and it exits with 0. `--as-pins` gives the same two codes. Each
code is true of its own links, and TICKET.md only asks for the same refusals, so the owner may
prefer the behavior to the rule. It took a directed search to find, and every case that I found had
at least three pins.

### For the owner to decide
README.md or NOTES.md names each of these gaps, so they aren't counted as bugs.

5. **May a trip of one keypress become one of 175?** Take a row of 60 cards, 220 apart, with no
   pins. Each has `card` (0, 0, 200, 150), `photo` (10, 10, 180, 100) and `more` (174, 65, 20, 20).
   With `--from photo0`, `photo1` goes from 1 press to 175, since the only way to it is out to the
   far end of the row and back. With 1,000 cards it's 2,995. The exit code is 0, and `--two-way`
   doesn't help. Pin Down from each photo to its card, and Up and Right from each card to its photo
   and its `more`. Then that trip stays at 1, and the mean for 60 cards is 21 in place of 56.
6. **Should saving drop the pins that are set aside, without a word?** `--as-pins` on
   examples/sign-in-set-aside.json exits with 0 and no warning, and its list has neither of the
   file's two pins. Someone who uses that list as their pins, as README.md says to, loses every pin
   from or to a control that was disabled at the time.
7. **Should a refusal single out the pin that's at fault?** Take a list of 100, at (0, 0, 100, 30)
   and every 40 below. Pin Down from each to the next, but from the 99th to nothing. "Pins in the
   way" lists all 99 pins, with the bad one last, though the other 98 only repeat the old links.
8. **Question 4 applies without pins too.** Take `a` (20, 20, 40, 20), `b` (0, 0, 80, 60),
   `c` (0, 80, 20, 60), `d` (10, 10, 60, 40) and `e` (20, 20, 60, 60). `d` is stranded, with exit
   code 1. Pin Down from `a` to `e`, and it exits with 0.

### What I tried
- 15,000 layouts of 12 to 45 controls, with stacks, shared centers and pins, against my own model of
  README.md's "How it chooses", which has no shortcuts. Every link and exit code agreed. The 2,400
  that exited with 1 were saved and run again, and gave the same links.
- 67 million random layouts of 4 to 12 controls, on a fast model alone. None had an empty "Pins in
  the way", or an exit code that `--two-way` changed. Question 8 came from these, and the bug from
  mutating such layouts. I then ran both on the program.
- 434 refusals on lists and grids. Each exited with 0 once the listed pins were taken out.
- Speed: 24,000 card screens of 450 to 600 controls, in several file orders, with headers,
  backdrops, parked controls, traps, vetoes of every change, and saved pins after controls were
  added. None took over 0.3 s. Trees, staircases and nests of 3,000 took up to about 3 s, and a grid
  of 30,000 took 30 s. Three piles holding 900 of 1,000 controls took up to 14 s.
- A byte order mark, UTF-16, CRLF, numbers such as `10.0` and `1e2`, wrong types, half a surrogate
  pair, odd file names, repeated options, closed input and output, and running through a link, with
  no environment or without main.foreign. An id of `(none)` and a blank Braille cell (U+2800) is
  accepted, and looks like no link, but I don't count it, since no real layout would have it.
