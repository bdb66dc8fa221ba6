Links
  control  up      down    left    right
  tag      (none)  label   stamp   (none)
  label    tag     (none)  photo   (none)
  photo    note    stamp   (none)  label
  note     (none)  label   (none)  (none)
  stamp    photo   (none)  (none)  tag

Changed links
  control  arrow  old     new
  tag      down   (none)  label
  label    up     (none)  tag
  label    left   (none)  photo
  photo    up     (none)  note
  photo    down   (none)  stamp
  photo    right  (none)  label
  note     down   (none)  label
  stamp    up     (none)  photo

Keypresses
  from tag to    old  new
  tag              0    0
  label        never    1
  photo        never    2
  note         never    3
  stamp            1    1

Trips between any two controls
                    old   new
  possible, of 20     2    20
  mean keypresses  1.00  1.60
  most keypresses     1     3
  made shorter              0
  made longer               0

Stranded by the old links
  label  no way in or back
  photo  no way in or back
  note   no way in or back

Stranded by the new links: none

Disabled: none
