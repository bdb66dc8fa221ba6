Links
  control  up      down    left    right
  a        d       (none)  (none)  e
  b        c       e       (none)  e
  c        (none)  b       (none)  (none)
  d        (none)  (none)  (none)  e
  e        c       (none)  a       (none)

Changed links
  control  arrow  old  new
  a        up     c    d

Keypresses
  from a to    old  new
  a              0    0
  b              2    3
  c              1    2
  d          never    1
  e              1    1

Trips between any two controls
                    old   new
  possible, of 20    16    20
  mean keypresses  1.63  1.90
  most keypresses     3     4
  made shorter              0
  made longer               2

Stranded by the old links
  d  no way in

Stranded by the new links: none

Disabled: none
