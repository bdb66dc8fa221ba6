Links
  control  up      down    left    right
  bold     (none)  text    (none)  link
  italic   (none)  text    bold    (none)
  link     (none)  text    italic  (none)
  text     bold    (none)  (none)  (none)

Pinned links
  control  arrow  old     new
  text     up     italic  bold
  italic   right  link    (none)
  bold     down   text    text

Pins set aside: none

Changed links
  control  arrow  old     new
  bold     right  italic  link

Keypresses
  from bold to  old  new
  bold            0    0
  italic          1    2
  link            2    1
  text            1    1

Trips between any two controls
                    old   new
  possible, of 12    12    12
  mean keypresses  1.33  1.50
  most keypresses     2     3
  made shorter              2
  made longer               3

Stranded by the old links: none

Stranded by the new links: none

Disabled: none
