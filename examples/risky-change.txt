Links
  control  up      down    left    right
  a        (none)  b       (none)  (none)
  b        c       (none)  (none)  (none)
  c        (none)  b       (none)  d
  d        (none)  b       a       (none)

Changed links
  control  arrow  old     new
  b        up     d       c
  c        right  (none)  d
  d        left   (none)  a

Keypresses
  from a to    old  new
  a              0    0
  b              1    1
  c          never    2
  d              2    3

Trips between any two controls
                    old   new
  possible, of 12     6    12
  mean keypresses  1.33  1.67
  most keypresses     2     3
  made shorter              1
  made longer               2

Stranded by the old links
  a  no way in
  c  no way in

Stranded by the new links: none

Disabled: none
