Links
  control  up      down    left    right
  video    (none)  share   (none)  (none)
  play     (none)  share   (none)  (none)
  share    video   (none)  (none)  (none)

Pinned links
  control  arrow  old    new
  share    up     video  video

Pins set aside: none

Changed links: none

Keypresses
  from video to    old    new
  video              0      0
  play           never  never
  share              1      1

Trips between any two controls
                    old   new
  possible, of 6      4     4
  mean keypresses  1.25  1.25
  most keypresses     2     2
  made shorter              0
  made longer               0

Stranded by the old links
  play  no way in

Stranded by the new links
  play  no way in

Disabled: none
