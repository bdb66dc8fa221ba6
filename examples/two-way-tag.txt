Links
  control  up      down    left    right
  search   (none)  (none)  tag     clear
  tag      (none)  (none)  (none)  search
  clear    (none)  (none)  search  (none)

Changed links
  control  arrow  old     new
  search   left   (none)  tag
  search   right  (none)  clear
  tag      right  clear   search
  clear    left   tag     search

Keypresses
  from search to    old  new
  search              0    0
  tag             never    1
  clear           never    1

Trips between any two controls
                    old   new
  possible, of 6      2     6
  mean keypresses  1.00  1.33
  most keypresses     1     2
  made shorter              0
  made longer               2

Stranded by the old links
  search  no way in or back

Stranded by the new links: none

Disabled: none
