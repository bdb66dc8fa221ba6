Links
  control  up      down    left    right
  card1    (none)  (none)  (none)  card2
  close1   (none)  (none)  (none)  card2
  card2    (none)  (none)  card1   close2
  close2   (none)  (none)  close1  (none)

Changed links
  control  arrow  old     new
  card2    right  (none)  close2

Keypresses
  from card1 to    old  new
  card1              0    0
  close1         never    3
  card2              1    1
  close2         never    2

Trips between any two controls
                    old   new
  possible, of 12     7    12
  mean keypresses  1.57  1.75
  most keypresses     3     3
  made shorter              0
  made longer               0

Stranded by the old links
  close1  no way in
  close2  no way in

Stranded by the new links: none

Disabled: none
