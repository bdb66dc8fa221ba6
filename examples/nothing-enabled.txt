Links: none

Pinned links: none

Pins set aside
  control  arrow  pinned
  save     right  undo

Changed links: none

Trips between any two controls: none

Stranded by the old links: none

Stranded by the new links: none

Disabled
  save
  undo
