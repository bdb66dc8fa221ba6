Links
  control   up        down      left    right
  email     (none)    password  (none)  (none)
  password  email     sign-in   (none)  (none)
  forgot    password  sign-in   (none)  (none)
  sign-in   forgot    register  (none)  (none)
  register  sign-in   (none)    (none)  (none)

Pinned links
  control   arrow  old      new
  password  down   sign-in  sign-in

Pins set aside: none

Changed links
  control  arrow  old       new
  sign-in  up     password  forgot

Keypresses
  from email to    old  new
  email              0    0
  password           1    1
  forgot         never    3
  sign-in            2    2
  register           3    3

Trips between any two controls
                    old   new
  possible, of 20    16    20
  mean keypresses  1.63  1.90
  most keypresses     3     4
  made shorter              0
  made longer               4

Stranded by the old links
  forgot  no way in

Stranded by the new links: none

Disabled
  passkey
