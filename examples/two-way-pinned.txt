Links
  control  up      down    left    right
  search   (none)  (none)  (none)  clear
  clear    (none)  (none)  (none)  go
  go       (none)  (none)  search  (none)

Pinned links
  control  arrow  old  new
  search   right  go   clear

Pins set aside: none

Changed links: none

Keypresses
  from search to    old  new
  search              0    0
  clear           never    1
  go                  1    2

Trips between any two controls
                    old   new
  possible, of 6      4     6
  mean keypresses  1.25  1.50
  most keypresses     2     2
  made shorter              0
  made longer               1

Stranded by the old links
  clear  no way in

Stranded by the new links: none

Disabled: none
