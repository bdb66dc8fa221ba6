Links
  control  up      down    left    right
  search   (none)  help    (none)  (none)
  clear    (none)  go      help    (none)
  help     search  (none)  (none)  go
  go       clear   (none)  help    (none)

Changed links: none

Keypresses
  from search to  old  new
  search            0    0
  clear             3    3
  help              1    1
  go                2    2

Trips between any two controls
                    old   new
  possible, of 12    12    12
  mean keypresses  1.50  1.50
  most keypresses     3     3
  made shorter              0
  made longer               0

Stranded by the old links: none

Stranded by the new links: none

Disabled: none
