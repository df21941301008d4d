Read 8 bookings, 6 cabins, 2 closures and 2 promises.
Guest nights: 81 booked, 81 placed, 0 unplaced. Moves: 0.

Nobody needs a call.

4 upgrades:
  Tanaka         B105  3 nights from 2027-03-02: river double to canopy suite (Onça)
  Birders' Club  B107  3 nights from 2027-03-14: garden twin to river double (Boto)
  Birders' Club  B107  3 nights from 2027-03-14: garden twin to river double (Arara)
  Birders' Club  B107  3 nights from 2027-03-14: garden twin to river double (Tucano)

6 changes to the previous import:
  REMOVE  Moreau         B106  2 nights from 2027-03-08: 2 adults in Boto
  REMOVE  Moreau         B106  2 nights from 2027-03-10: 2 adults in Tucano
  REMOVE  Birders' Club  B107  2 nights from 2027-03-14: 1 adult in Tucano
  REMOVE  Costa          B109  1 night from 2027-03-16: 2 adults in Tucano
  ADD     Moreau         B106  4 nights from 2027-03-08: 2 adults in Tatu
  ADD     Birders' Club  B107  3 nights from 2027-03-14: 1 adult in Tucano
