Links
  control  up      down    left    right
  search   (none)  (none)  (none)  go
  go       (none)  (none)  search  (none)

Changed links: none

Keypresses
  from search to  old  new
  search            0    0
  go                1    1

Trips between any two controls
                    old   new
  possible, of 2      2     2
  mean keypresses  1.00  1.00
  most keypresses     1     1
  made shorter              0
  made longer               0

Stranded by the old links: none

Stranded by the new links: none

Disabled
  clear
