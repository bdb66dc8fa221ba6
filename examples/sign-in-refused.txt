Pins in the way
  control   arrow  pinned    unreached
  sign-in   up     password  forgot
  password  down   sign-in   forgot
  register  up     sign-in   forgot
  email     down   password  forgot
