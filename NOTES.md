# Notes

## Rules that must always hold
1. No cabin holds two parties on one night, and nobody sleeps in a cabin that is closed for repair.
2. No cabin holds more guests than its beds allow.
3. Every booked guest night is either placed or reported, exactly once.
4. A promised cabin is never given to anyone else, and a promise that can't be kept is reported.
5. Children are never housed without an adult from their party.
6. Nobody is put in a lesser category than they booked, unless they were promised that cabin.
7. Nobody is left out while a suitable cabin stands free, or made to move when a free upgrade would spare them. But a party's bookings don't lend each other adults, except to children who were booked alone.
8. No file that is named on the command line is ignored, and no booking, closure or promise is lost to a ditto mark.
9. A cabin that the call list says is held empty really is empty, is promised to that booking, and could take some of those guests.
10. Each night houses as many guests as it does when run alone, with all the files cut down to that night, including any previous import.
11. Nobody whose previous row stands loses a bed to another party. A row stands on a night if its guests are booked, and its cabin exists, is open, suits and sleeps them, and isn't promised to another booking. If fewer are now booked, it stands for those who remain. Only their own party's promises and the rules about children can cost them that bed.
12. Staff who work down the list of changes, a line at a time, never book a cabin twice, and end with exactly the new import, apart from case. A switch never hides a change of dates, guests, party or bookings.
13. Nothing in the previous import can make the new one break any of these rules.
14. A second run never splits a joined stay, or puts a child with other adults, for a tidier fit. For a newly booked child, leaving their parent's row alone is just such a fit.
15. A stay that has to move keeps its call on later runs, for as long as it has to move.
16. A run on its own import changes no row and adds no move, and merely sorting the reservations changes no row either. But rules 7 and 10 come first, in the rare case that the new order, or a guess at whose children a row has, shows a bed or a move to spare that the search had missed.

## Other rules

### Reading the files
- Names of parties, cabins, categories and bookings are matched apart from case and outer spaces. So are contacts, and a blank one matches nothing.
- An unknown name stops the run, as do a cabin or booking that is listed twice, a booking with no guests or no nights, a blank headcount, and a headcount or a number of beds above 65,535.
- The previous import may name cabins and bookings that are no longer listed. But a row with no cabin or no nights, or two rows in one cabin on one night, stop the run.
- A quoted cell may run over several lines. It is taken for a ditto mark if its opening quote has only spaces, tabs or no-break spaces before the next separator or the end of the line. Only a file's first ditto mark is reported, after any bad rows above it.

### Choosing a plan
- Plans are compared by fewest unplaced guest nights, then fewest moves and interrupted stays, then least upgrading, then fewest cabins, and then fewest nights that children who were booked alone are away from adults with their contact. Within one party, moving fewer guests also comes before upgrading less. The date of booking plays no part.
- A group is divided within its category before it is upgraded to one large cabin. Another category of the same rank is not a substitute.
- Guests who would fit in one cabin may be kept in two to spare a move, with no call, unless they were promised the one. A couple who each had a cabin with a child keep both cabins after the children leave.
- A party may be placed in part, or for only some nights. Children are then never left over without one of their adults, unless none is booked.
- A guest who is unplaced for a night may come back to a different cabin. That is listed as unplaced, and not as a move.
- A party's bookings for the same night get separate cabins. But children who were booked alone are shared out among the cabins of any of the party's adults, as long as the cabin suits those adults and is of no lower rank than the children booked.

### Promises
- A promise covers every night of its booking on which the cabin is open, even if that forces a move or leaves someone else out. A booking may be promised several cabins. A promise is to the booking, so it isn't kept by putting others of the party there.
- If a cabin was promised twice, the promise listed first stands on the nights that both cover, and the other is reported.
- If a booking's promised cabins have beds for all its guests, they all sleep there, even if that takes more moves. But it may be divided to house its party's children who were booked alone. If they have too few beds, the promise is for at least one guest. Six adults who are promised a suite for four may have just two in it, if that spares a move.
- A cabin that was promised to children alone gets at least one of them, and an adult of the party who isn't needed for their own booking's promises. Of bookings that could spare that adult, it's the one that the previous import has with the children that night. Of others that would do equally well, it's one with the children's contact, unless only another would fit in the cabin whole, and then the first in the file. Whoever joins a booking in its promised cabin may be in a lesser category than they booked.
- A promised cabin that the party can't use, such as a double for one adult and two children, is held empty until staff have called, even from a second booking that was promised it. The party is housed elsewhere if it can be, and gets a call.
- Such a cabin is named in place of "overbooked" or "overbooked during repairs" if it suits the booking that is left out and has room for one of its adults, along with the children if that is their last adult. Of several, the first in the cabins file is named, with the booking that was promised it first. This is judged night by night, and a new line starts where the reason changes.

### Who stays on
- Back-to-back bookings of a party are joined even if the category or the headcount changes. A change of headcount starts a new row in the import, and so may a cabin's passing between bookings that merge or split.
- When several of a party's bookings end as others begin, they are joined one to one, by promised cabin, a previous row that names both, the previous `stay` column, contact, headcount and category in that order. Where that column is silent, a stay that the previous import joined in two rows of one cabin, as its headcount changed, comes between contact and headcount. So does passing over two bookings that it can't have taken for one stay, since it would have made them one row or spared their move. A tie goes to those who arrived first, and then to the lower references, with B9 before B10. If two run on as one, or one as two, the other guests are taken to pass between them, and a change of cabin counts as a move like any other.
- A row's `stay` cell has all the bookings of its guests' stay, and is blank if there is only one. Semicolons separate several stays. A stay that has no bed at all is added to its party's first row. A party that has no row at all has nowhere to record its stays, so the next run works them out again.
- A `stay` cell counts whichever row it is in, and a blank or missing one takes nothing away from the others. It only joins bookings of one party that run back to back, and whatever else is in it is passed over.
- A move names the bookings that its guests now have, and any that they left in a merge or a split. A row of the import, or an unplaced line, names just the bookings whose guests it has. A row keeps their order if the previous import has the same bookings for the same nights.

### Running again
- With a previous import, the beds that it gave come first. Plans are then compared by fewest unplaced guest nights, fewest new moves and interruptions, fewest nights that children are with other adults than they were, fewest parties whose rows change, and then as on a first run. But rule 7 takes out an old move that one free cabin would spare.
- No standing row is changed just to upgrade less, to use fewer cabins or to match the contact of children who have a row, unless its own booking's headcount is no longer what its rows have. So a party whose rows change anyway keeps its upgrade, and a couple who become three get one triple. If a room is added or displaced, and adding or switching its row houses as many with no more moves, the party's other rows stay as they are.
- A previous row's guests are those of the bookings that it names, whatever its `party` cell says. If several of those have adults on one night, it stands for the one of which it can keep most. A row with no adult, or no guests, is no error but doesn't stand.
- If their own party's promises or children keep guests from sleeping as their standing row says, they come before all who have no standing row, but never take the bed of someone who can stay put.
- A move is old if the previous import has it on the same day, between the same two cabins, and is otherwise new. A stay's interruptions are new as far as it has more than before. A booking with no previous row counts as having been refused.
- Children who were booked alone stay with the booking that the previous import put them with, unless a promise, housing more guests or sparing a move calls for a change. If they were all with one booking, they belong with it even if there are now more of them, or they now have other nights. Another party's cabin is switched to keep them together.
- Children who were booked alone are new if no previous row names their booking. They go with a booking of the same contact, though promises, beds, moves and other parties' rows come first. Any of their own party's rows may change for that, so two of its rooms may trade cabins. But it may take no more upgraded nights than leaving the rows alone would, and with as many, no more cabins. An upgrade may pass to another room of the party, but isn't taken back to pay for one elsewhere.
- For the sake of rule 16, a night that is just as the previous import had it is only rearranged if a first run of that night would house more. Where the import leaves open whose children a row has, they are taken to be those that make the fewest moves.

### The list of changes
- A row that would be removed and one that would be added are one switch if they differ only in their cabin, apart from case. Of several that are alike, the first in the previous file goes with the first in the new import, and so on. The old cabin is spelled as in the previous file, and the rest as in the new import.
- A difference in the `stay` column alone isn't listed, and doesn't prevent a switch.
- Switches come between the removals and the additions, and the booking system can't swap two stays in one step. The next is always the first in the previous file whose new cabin is free by then.
- Where switches would wait for each other in a ring, the longest stay is removed and added, or of equals the first in the previous file. But no row is if it could be switched along with those that are.
