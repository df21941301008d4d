Read 9 bookings, 6 cabins, 2 closures and 2 promises.
Guest nights: 83 booked, 82 placed, 1 unplaced. Moves: 1.

2 calls to make, in order of arrival:

Moreau, arriving 2027-03-08 (+33 6 39 98 01 06)
  BROKEN PROMISE  B106  2 nights from 2027-03-10: Boto is closed for repair
  MOVE            B106  on 2027-03-10: 2 adults from Boto to Tucano

Birders' Club, arriving 2027-03-14 (+44 7700 900107)
  UNPLACED  B107  1 night from 2027-03-16: 1 adult; overbooked

4 upgrades:
  Tanaka         B105  3 nights from 2027-03-02: river double to canopy suite (Onça)
  Birders' Club  B107  3 nights from 2027-03-14: garden twin to river double (Boto)
  Birders' Club  B107  3 nights from 2027-03-14: garden twin to river double (Arara)
  Birders' Club  B107  2 nights from 2027-03-14: garden twin to river double (Tucano)
