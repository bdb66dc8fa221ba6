Links
  control  up      down    left    right
  card     (none)  (none)  (none)  close
  close    (none)  (none)  card    (none)

Changed links
  control  arrow  old     new
  card     right  (none)  close
  close    left   (none)  card

Keypresses
  from card to    old  new
  card              0    0
  close         never    1

Trips between any two controls
                   old   new
  possible, of 2     0     2
  mean keypresses  n/a  1.00
  most keypresses    0     1
  made shorter             0
  made longer              0

Stranded by the old links
  close  no way in or back

Stranded by the new links: none

Disabled: none
