Links
  control  up      down    left    right
  tile     (none)  star    (none)  (none)
  star     tile    (none)  (none)  (none)

Changed links
  control  arrow  old     new
  tile     down   (none)  star
  star     up     (none)  tile

Keypresses
  from tile to    old  new
  tile              0    0
  star          never    1

Trips between any two controls
                   old   new
  possible, of 2     0     2
  mean keypresses  n/a  1.00
  most keypresses    0     1
  made shorter             0
  made longer              0

Stranded by the old links
  star  no way in or back

Stranded by the new links: none

Disabled: none
