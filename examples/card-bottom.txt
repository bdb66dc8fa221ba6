Links
  control  up      down    left    right
  card     (none)  buy     (none)  (none)
  buy      card    (none)  (none)  (none)

Changed links
  control  arrow  old     new
  card     down   (none)  buy
  buy      up     (none)  card

Keypresses
  from card to    old  new
  card              0    0
  buy           never    1

Trips between any two controls
                   old   new
  possible, of 2     0     2
  mean keypresses  n/a  1.00
  most keypresses    0     1
  made shorter             0
  made longer              0

Stranded by the old links
  buy  no way in or back

Stranded by the new links: none

Disabled: none
