# Reviews

## 2027-01-09, of 1c7e90c

One bug was found, and a small one beside it. The program wasn't changed.

### What was tried
- About 17,500 generated lodges of up to 12 cabins, each run again after cancellations, new bookings,
  closures, promises and corrections. A separate script checked 3,700 of them against rules 10, 12
  and 14, on their own import and with the reservations in another order, and the rest against
  rule 11. None panicked or booked a cabin twice. Only parties with children lost a standing bed,
  and the few of those that were read followed the rules about children.
- The year in test/, with children booked apart, school trips, an agency as a party, 200 one-night
  bookings, a departure in 2207 and 65,535 adults. Each took 14 to 16 s, and at most 2 s to run again.
- Files that are empty, cut short, doubled, in UTF-16 or with other line ends. Names with quotes,
  pluses and line breaks. `--out` as a link to an input, `--previous` from a pipe, and a full disk.

### Bug 1. A second run splits a stay that the previous import had joined, and lists no move

    cabin,category,rank,beds
    Boto,double,1,1 double
    Arara,double,1,1 double

    booking,party,category,arrive,depart,adults,children,contact
    B1,Silva,double,2027-03-01,2027-03-03,2,0,ana@example.org
    B2,Silva,double,2027-03-03,2027-03-05,2,0,ana@example.org

The first run writes one row, `Arara,Silva,2027-03-01,2027-03-05,2,0,B1 + B2`. Ana then books a
room for two friends. Add this line at the end, and run again with that import as `--previous`:

    B3,Silva,double,2027-02-28,2027-03-03,2,0,ana@example.org

**Right answer:** one change, which adds B3 in Boto. Boto is free, and the import says that B1 and
B2 are one stay. README.md says that cabins are only swapped to house someone or spare a new move.

**What it did:** exit code 0, "Moves: 0", "Nobody needs a call", and

    REMOVE  Silva  B1 + B2  4 nights from 2027-03-01: 2 adults in Arara
    ADD     Silva  B3 + B2  5 nights from 2027-02-28: 2 adults in Arara
    ADD     Silva  B1       2 nights from 2027-03-01: 2 adults in Boto

The couple who had Arara for four nights now change from Boto to Arara on 03-03, and nobody tells
them. Mending the import by hand doesn't last: given the right two rows, it splits them again.

The same is seen in other everyday ways:
- **A false move.** With promises `B2,Arara` and `B3,Boto` as well, the couple are in Arara on all
  four nights, but the call list says `MOVE B2 on 2027-03-03: 2 adults from Boto to Arara`.
- **A cancellation.** Silva has B1 and B2 from 03-01 to 03-03, and B3 and B4 from 03-03 to 03-05,
  each for 2 adults with no contact. The import has `B1 + B3` in Arara and `B2 + B4` in Boto. Cancel
  B3. Only B1's row should change, but B4 goes to Arara as `B1 + B4`, with no call.
- **A sorted file.** With those four bookings, just put B4's line before B3's. Nothing should
  change, but both rows are removed, and `B2 + B3` and `B1 + B4` are added, with no call. Shuffling
  the reservations changed the import or added moves in 164 of 3,682 generated lodges.

### Bug 2. Sorting the reservations has staff retype a row that is the same

One cabin, `Onca,double,1,1 double + 1 bunk`. Silva has B1 for 2 adults, and B2 and B3 for one child
each, all from 2027-03-01 to 2027-03-03. Run it, reverse the three lines, and run it on that import.

**Right answer:** "Nothing has changed", as the same guests have the same cabin on the same nights.

**What it did:** `REMOVE Silva B1 + B2 + B3` and `ADD Silva B1 + B3 + B2`, both in Onca.

### For the owner to decide
Each was seen, follows the rules as written or is a gap that they name, and could hurt a guest.

1. **Guests who are already at the lodge can be switched with no call.** The program doesn't know
   today's date, though the list is now daily. Moreau is in Arara from 01-06 to 01-13. On 01-09,
   close Arara for 01-11 and 01-12. The answer is `SWITCH … 7 nights from 2027-01-06 … from Arara to
   Boto` and "Nobody needs a call", though they have to move. Should past nights be fixed?
2. **Good news gets no call.** Costa was told "overbooked". Silva cancels, and Costa gets an `ADD`
   under "Nobody needs a call", with exit code 0. Staff may hold a cabin for guests who think that
   they have none. A promise that can be kept after all is just as quiet.
3. **A changed booking number loses its bed.** If a spreadsheet turns `0042` into `42` in the
   previous import, that booking counts as cancelled, with no warning. In a full lodge its cabin went
   to a larger party, and its guest was listed as "overbooked". Reissuing B3 as B3a does the same.
4. **Adding a child can cost a parent their bed.** A couple in the lodge's only double add a baby.
   The import then has 1 adult and 1 child, and the other adult is reported as unplaced.
5. **"Even in an empty lodge" can turn away a family that fits.** In four empty doubles, Silva has
   B1 for 1 adult and 2 children, and B2 for 2 adults. All of B1 is unplaced, and the call doesn't
   say that making the bookings one row would house them.
6. **"Overbooked" can be wrong even in four cabins,** if children were booked alone. Tatu is a lesser
   cabin with 3 singles. The suites are two doubles, and a single with 2 child beds. For one night,
   all in suites: Costa has 4 adults and 2 children, Moreau 2 and 1, and Silva 2 and 1, with 2 more
   children booked alone and promised Tatu. It places 9, though it accepts an import that places 10.
7. **A listed move can change or vanish for no reason that staff can see.** In 6 generated runs, all
   with children booked alone, a run on its own import said "Nothing has changed" but listed one
   move fewer. In another, one party's cancellation turned a second party's old move into a new one.
8. **Ditto marks hide a row.** If two closures in a row have just `"` as their reason, typed in a text
   editor, the second is read as part of the first's cell. That is valid CSV, and only the count of
   closures shows it. The example then put Moreau in Boto during its repair, with no call.

## 2027-01-09, of ed4f796

Three more bugs were found, all in parties with several bookings. The program wasn't changed, so the
two above are still open, and the numbers go on from theirs.

### What was tried
The last review asked who keeps a bed. This one asked who sleeps with whom, and whether a run
changes more than it has to.

- About 35,000 generated parties of up to five rooms. Those that needed no call were run again after
  one closure, cancellation or new room, and compared with making just that change by hand. Bugs 3
  and 4 came from these.
- 6,300 lodges of parties with one booking at a time, run again after new bookings, cancellations and
  changed dates or headcounts. None had a move that free cabins would spare, or disturbed another
  party where a free cabin would do. Four groups got one cabin more than they needed.
- 3,900 small, awkward lodges, for three rounds each, with the import edited by hand or the beds,
  guests and promises changed. None panicked, and a run on its own import never changed anything.
- Seasons built from a plan with no moves, and school trips and a wedding with a row for each child.
  The slowest run that was timed took 20 s.
- Rows with too many or too few cells, repeated columns, a BOM, a closure until 9999, odd `bookings`
  cells, `--out` as a device, a folder or a hard link, and six runs at once. No bug was found there.

### Bug 3. A second run gives a child to other adults, and makes new moves, while a cabin stands free

    cabin,category,rank,beds
    Boto,double,1,1 double + 1 child bed
    Arara,double,1,1 double + 1 child bed

    booking,party,category,arrive,depart,adults,children,contact
    B1,Silva,double,2027-03-03,2027-03-05,2,0,ana@example.org
    B2,Silva,double,2027-03-03,2027-03-05,0,1,ana@example.org

The first run writes one row, `Arara,Silva,2027-03-03,2027-03-05,2,1,B1 + B2`. Two friends then join
the party. Add this line, and run again with that import as `--previous`:

    B3,Silva,double,2027-03-02,2027-03-05,2,0,tom@example.org

**Right answer:** one change, which adds B3 in Boto. The family's row stands, and Boto is empty.
README.md says that cabins are swapped to house someone or to spare a new move, and this does neither.

**What it did:** exit code 0, "Nobody needs a call", and

    REMOVE  Silva  B1 + B2  2 nights from 2027-03-03: 2 adults and 1 child in Arara
    ADD     Silva  B3       1 night from 2027-03-02: 2 adults in Arara
    ADD     Silva  B1       2 nights from 2027-03-03: 2 adults in Boto
    ADD     Silva  B3 + B2  2 nights from 2027-03-03: 2 adults and 1 child in Arara

The parents are put out of their cabin, and their child is left in it with the friends. It does the
same with eight such cabins, so this isn't the nearly full lodge that README.md warns of.

It also makes new moves, which NOTES.md ranks below only a lost bed. In both cases here, a run that
is given the right rows as `--previous` accepts them, with no move.
- **A new room.** Boto, Arara and Tucano are each `1 double`, and the first run has B1 and B2 in Boto
  and Tucano. Add B3 from 03-02 to 03-06. It should get Arara, which is empty. Instead there are 7
  changes, and `MOVE B3 on 2027-03-03: 1 adult from Boto to Tucano`, so that the other of that couple
  can share with Ana's child.
- **A closure.** The three are each `1 double + 1 child bed`. Beside B1 and B2, Silva has B3 for 2
  adults and B4 for 1 child, from 03-01 to 03-05, with rui@example.org. The first run has `B3 + B4`
  in Boto and `B1 + B2` in Arara. Close Boto from 03-01 to 03-04. One `SWITCH` to Tucano would do.
  Instead there are 5 changes, the families trade children as `B3 + B2` and `B1 + B4`, and the call
  list says `MOVE B4 on 2027-03-03: 1 child from Arara to Tucano`.

Of 5,516 generated parties with a child booked alone, where one free cabin would take the new or
displaced room, 1,158 had other rows changed or a new move, and 108 of those had a new move. In a
wedding of 22 rooms, closing one cabin for one night gave 19 changes, with two pairs of couples
trading twin cabins that had nothing to do with it.

### Bug 4. A first run trades two families' children, and then has to move one back

With the two cabins of bug 3:

    booking,party,category,arrive,depart,adults,children,contact
    B1,Silva,double,2027-03-01,2027-03-03,1,1,ana@example.org
    B2,Silva,double,2027-03-01,2027-03-03,0,1,ana@example.org
    B3,Silva,double,2027-03-01,2027-03-04,2,0,rui@example.org
    B4,Silva,double,2027-03-01,2027-03-04,0,1,rui@example.org

**Right answer:** `B1 + B2` in one cabin and `B3 + B4` in the other, with no move. Plans are compared
by fewest moves, and it finds this one if Rui's two lines come first.

**What it did:** exit code 1, `MOVE B4 on 2027-03-03: 1 child from Arara to Boto`, and

    Boto,Silva,2027-03-01,2027-03-03,2,1,B3 + B2
    Arara,Silva,2027-03-01,2027-03-03,1,2,B1 + B4
    Boto,Silva,2027-03-03,2027-03-04,2,1,B3 + B4

Each child sleeps with the other family. It does the same with eight such cabins, and with promises
`B1,Arara` and `B3,Boto`. A second run keeps the move. 19 of 20,459 generated parties had a move or
a guest unplaced on a first run, though each family would have fitted by itself.

### Bug 5. Two blank contacts count as the same person, so a couple is parted

    cabin,category,rank,beds
    Tatu,twin,1,2 singles
    Boto,double,2,1 double
    Arara,double,2,1 double

    booking,party,category,arrive,depart,adults,children,contact
    B1,Silva,double,2027-03-01,2027-03-03,2,0,ana@example.org
    B2,Silva,twin,2027-03-01,2027-03-03,1,0,
    B3,Silva,double,2027-03-03,2027-03-05,2,0,

A couple stay on for two more nights, and their friend goes home.

**Right answer:** `B1 + B3` in one double, and B2 in Tatu. `contact` may be blank, and a blank doesn't
say who stays on, so the headcount and category decide. It gives this answer if B2 or B3 has any
other contact.

**What it did:** exit code 0 and "Nobody needs a call". The friend is upgraded, and for B3's nights
the couple have a cabin each:

    Boto,Silva,2027-03-01,2027-03-05,1,0,B2 + B3
    Arara,Silva,2027-03-01,2027-03-03,2,0,B1
    Arara,Silva,2027-03-03,2027-03-05,1,0,B3

- Without Arara, it lists a move that nobody makes: `MOVE B3 on 2027-03-03: 1 adult from Tatu to Boto`.
- If B2 is for 2 adults, the couple's own stay is split between Boto and Arara, with no call.
- Contacts are also compared by case. With two doubles, and B1, B2 and B3 each for 2 adults in one,
  give them rui@example.org, ana@example.org and Ana@example.org. B3 is joined to Rui's booking, so
  Ana changes cabin with no call.

### For the owner to decide
As before, each was seen, follows the rules as written or is a gap that they name, and could hurt a
guest.

9. **A child who was booked alone needn't sleep with their parent,** even on a first run with room
   to spare. In the cabins of bug 3, Ana has B1 for herself and B2 for her child, on the night of
   03-03, with the same contact. Rui has B3 for 2 adults from 03-01 to 03-04. Ana sleeps alone and
   her child is with B3, with no call. Should the same contact and dates keep them together?
10. **Different people of one party are taken to be the same.** In three doubles, B1 and B2 are each
    for one adult, and end as B3 begins for a couple. All three contacts differ. The couple get a
    cabin each, to spare a move that nobody would make, and there's no call.
11. **Moves pile up when bookings come in over time.** Two full years in 24 cabins were built from
    plans with no moves. A first run left 2 moves in each. Fed in ten batches, each with the last
    import as `--previous`, they ended with 58 and 42. Years with some gaps ended with 3 and 4, where
    a first run had none. Nothing tells staff that a fresh plan would spare those guests.
12. **A `bookings` cell that can't be read loses its bed,** as in 3 above. If staff edit the previous
    import and write `B1, B2`, or leave the cell blank, the row counts as cancelled with no warning.
    In a full lodge its cabin went to a larger party, and its guest was listed as "overbooked".
