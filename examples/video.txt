Links
  control  up      down    left    right
  video    (none)  (none)  (none)  (none)
  play     (none)  (none)  (none)  (none)

Changed links: none

Keypresses
  from video to    old    new
  video              0      0
  play           never  never

Trips between any two controls
                   old  new
  possible, of 2     0    0
  mean keypresses  n/a  n/a
  most keypresses    0    0
  made shorter            0
  made longer             0

Stranded by the old links
  play  no way in or back

Stranded by the new links
  play  no way in or back

Disabled: none
