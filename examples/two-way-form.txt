Links
  control   up      down      left      right
  name      (none)  email     (none)    (none)
  hint      name    password  (none)    show
  email     name    password  (none)    (none)
  password  hint    submit    (none)    show
  show      email   submit    password  (none)
  submit    email   (none)    (none)    (none)

Changed links
  control   arrow  old     new
  email     down   submit  password
  password  up     email   hint

Keypresses
  from name to    old  new
  name              0    0
  hint          never    3
  email             1    1
  password      never    2
  show          never    3
  submit            2    3

Trips between any two controls
                    old   new
  possible, of 30    19    30
  mean keypresses  1.32  1.73
  most keypresses     2     3
  made shorter              0
  made longer               3

Stranded by the old links
  hint      no way in
  password  no way in
  show      no way in

Stranded by the new links: none

Disabled: none
