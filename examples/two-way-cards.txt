Links
  control  up      down    left    right
  card1    (none)  (none)  (none)  card2
  card2    (none)  (none)  card1   star2
  star2    (none)  (none)  card2   (none)

Changed links
  control  arrow  old     new
  card2    right  (none)  star2
  star2    left   card1   card2

Keypresses
  from star2 to  old  new
  card1            1    2
  card2            2    1
  star2            0    0

Trips between any two controls
                    old   new
  possible, of 6      4     6
  mean keypresses  1.25  1.33
  most keypresses     2     2
  made shorter              1
  made longer               1

Stranded by the old links
  star2  no way in

Stranded by the new links: none

Disabled: none
