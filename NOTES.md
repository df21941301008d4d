# Notes

## Open questions
The spec is a brief, so these were decided without the owner.

- **What are the two systems' file formats?** Neither is given. The command reads and writes CSV, with the columns in README.md.
- **What makes two bookings one party?** The same `party` cell, apart from case and outer spaces. Two unrelated families called Silva need different cells, or they are taken for one party.
- **What is an upgrade?** A category with a higher `rank` in the cabins file. Another category of the same rank is not a substitute.
- **Does a booking say how many rooms were sold?** It is assumed not to. A row gets as many cabins as its guests need, so guests who paid for separate rooms need a row each.
- **Who keeps a cabin that was promised twice?** The promise listed first, on the nights that both cover. The other is reported.
- **Who goes without when the lodge is overbooked?** Whoever leaves the fewest guest nights unplaced. The date of booking plays no part.

## Rules that must always hold
1. No cabin holds two parties on one night, and nobody sleeps in a cabin that is closed for repair.
2. No cabin holds more guests than its beds allow.
3. Every booked guest night is either placed or reported, exactly once.
4. A promised cabin is never given to anyone else, and a promise that can't be kept is reported.
5. Children are never housed without an adult from their party.
6. Nobody is put in a lesser category than they booked, unless they were promised that cabin.
7. Nobody is left out while a suitable cabin stands free, or made to move when a free upgrade would spare them.

## Other rules
