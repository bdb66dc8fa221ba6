Links
  control  up       down     left    right
  search   (none)   mail1    (none)  compose
  compose  (none)   star1    search  (none)
  mail1    search   mail2    (none)  star1
  star1    compose  star2    mail1   delete1
  delete1  compose  delete2  star1   (none)
  mail2    mail1    (none)   (none)  star2
  star2    star1    (none)   mail2   delete2
  delete2  delete1  (none)   star2   (none)

Pinned links
  control  arrow  old     new
  mail1    right  (none)  star1
  star1    left   search  mail1
  mail2    right  (none)  star2
  star2    left   search  mail2

Pins set aside: none

Changed links: none

Keypresses
  from mail2 to  old  new
  search           2    2
  compose          3    3
  mail1            1    1
  star1            4    2
  delete1          5    3
  mail2            0    0
  star2            5    1
  delete2          6    2

Trips between any two controls
                    old   new
  possible, of 56    56    56
  mean keypresses  2.29  1.86
  most keypresses     6     4
  made shorter             14
  made longer               3

Stranded by the old links: none

Stranded by the new links: none

Disabled: none
