# PAGE 1
// She's at the door.
1. MARA: I TOLD YOU *NEVER*
  TO OPEN THAT!
2. Joe (off) [3:2, 3:1, max 80x40]: UNBELIEVABLE!
