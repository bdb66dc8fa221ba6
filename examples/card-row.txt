Links
  control  up      down    left    right
  card0    (none)  (none)  (none)  card1
  photo0   (none)  (none)  (none)  more0
  more0    (none)  (none)  (none)  card1
  card1    (none)  (none)  card0   more1
  photo1   (none)  (none)  photo0  photo2
  more1    (none)  (none)  photo1  card2
  card2    (none)  (none)  card1   more2
  photo2   (none)  (none)  photo1  photo3
  more2    (none)  (none)  card1   card3
  card3    (none)  (none)  card2   more3
  photo3   (none)  (none)  photo2  photo4
  more3    (none)  (none)  card2   card4
  card4    (none)  (none)  card3   more4
  photo4   (none)  (none)  photo3  photo5
  more4    (none)  (none)  photo4  card5
  card5    (none)  (none)  card4   more5
  photo5   (none)  (none)  photo4  (none)
  more5    (none)  (none)  card4   (none)

Changed links
  control  arrow  old     new
  photo0   right  photo1  more0
  card1    right  card2   more1
  more1    left   card0   photo1
  card2    right  card3   more2
  card3    right  card4   more3
  card4    right  card5   more4
  more4    left   card3   photo4
  card5    right  (none)  more5

Keypresses
  from photo0 to    old  new
  card0           never    3
  photo0              0    0
  more0           never    1
  card1           never    2
  photo1              1    4
  more1           never    3
  card2           never    4
  photo2              2    5
  more2           never    5
  card3           never    6
  photo3              3    6
  more3           never    7
  card4           never    8
  photo4              4    7
  more4           never    9
  card5           never   10
  photo5              5    8
  more5           never   11

Trips between any two controls
                     old   new
  possible, of 306    96   306
  mean keypresses   2.31  4.84
  most keypresses      5    16
  made shorter               0
  made longer               35

Stranded by the old links
  photo0  no way in or back
  more0   no way in
  photo1  no way in or back
  more1   no way in
  photo2  no way in or back
  more2   no way in
  photo3  no way in or back
  more3   no way in
  photo4  no way in or back
  more4   no way in
  photo5  no way in or back
  more5   no way in

Stranded by the new links: none

Disabled: none
