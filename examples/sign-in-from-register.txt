Links
  control   up        down      left    right
  email     (none)    password  (none)  (none)
  password  email     forgot    (none)  (none)
  forgot    password  sign-in   (none)  (none)
  sign-in   password  register  (none)  (none)
  register  sign-in   (none)    (none)  (none)

Changed links
  control   arrow  old      new
  password  down   sign-in  forgot

Keypresses
  from register to    old  new
  email                 3    3
  password              2    2
  forgot            never    3
  sign-in               1    1
  register              0    0

Trips between any two controls
                    old   new
  possible, of 20    16    20
  mean keypresses  1.63  1.90
  most keypresses     3     4
  made shorter              0
  made longer               4

Stranded by the old links
  forgot  no way in

Stranded by the new links: none

Disabled
  passkey
