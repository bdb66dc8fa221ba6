Links
  control  up      down    left    right
  photo    title   (none)  (none)  title
  title    (none)  note    photo   (none)
  note     title   (none)  (none)  (none)

Changed links
  control  arrow  old     new
  photo    up     (none)  title
  photo    right  (none)  title
  title    left   (none)  photo

Keypresses
  from photo to    old  new
  photo              0    0
  title          never    1
  note           never    2

Trips between any two controls
                    old   new
  possible, of 6      2     6
  mean keypresses  1.00  1.33
  most keypresses     1     2
  made shorter              0
  made longer               0

Stranded by the old links
  photo  no way in or back

Stranded by the new links: none

Disabled: none
