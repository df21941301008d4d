# Reviews

## 2027-01-09, of 1c7e90c

One bug was found, and a small one beside it. The program wasn't changed.

### What was tried
- About 17,500 generated lodges of up to 12 cabins, each run again after cancellations, new bookings,
  closures, promises and corrections. A separate script checked 3,700 of them against rules 10, 12
  and 14, on their own import and with the reservations in another order, and the rest against
  rule 11. None panicked or booked a cabin twice. Only parties with children lost a standing bed,
  and the few of those that were read followed the rules about children.
- The year in test/, with children booked apart, school trips, an agency as a party, 200 one-night
  bookings, a departure in 2207 and 65,535 adults. Each took 14 to 16 s, and at most 2 s to run again.
- Files that are empty, cut short, doubled, in UTF-16 or with other line ends. Names with quotes,
  pluses and line breaks. `--out` as a link to an input, `--previous` from a pipe, and a full disk.

### Bug 1. A second run splits a stay that the previous import had joined, and lists no move

    cabin,category,rank,beds
    Boto,double,1,1 double
    Arara,double,1,1 double

    booking,party,category,arrive,depart,adults,children,contact
    B1,Silva,double,2027-03-01,2027-03-03,2,0,ana@example.org
    B2,Silva,double,2027-03-03,2027-03-05,2,0,ana@example.org

The first run writes one row, `Arara,Silva,2027-03-01,2027-03-05,2,0,B1 + B2`. Ana then books a
room for two friends. Add this line at the end, and run again with that import as `--previous`:

    B3,Silva,double,2027-02-28,2027-03-03,2,0,ana@example.org

**Right answer:** one change, which adds B3 in Boto. Boto is free, and the import says that B1 and
B2 are one stay. README.md says that cabins are only swapped to house someone or spare a new move.

**What it did:** exit code 0, "Moves: 0", "Nobody needs a call", and

    REMOVE  Silva  B1 + B2  4 nights from 2027-03-01: 2 adults in Arara
    ADD     Silva  B3 + B2  5 nights from 2027-02-28: 2 adults in Arara
    ADD     Silva  B1       2 nights from 2027-03-01: 2 adults in Boto

The couple who had Arara for four nights now change from Boto to Arara on 03-03, and nobody tells
them. Mending the import by hand doesn't last: given the right two rows, it splits them again.

The same is seen in other everyday ways:
- **A false move.** With promises `B2,Arara` and `B3,Boto` as well, the couple are in Arara on all
  four nights, but the call list says `MOVE B2 on 2027-03-03: 2 adults from Boto to Arara`.
- **A cancellation.** Silva has B1 and B2 from 03-01 to 03-03, and B3 and B4 from 03-03 to 03-05,
  each for 2 adults with no contact. The import has `B1 + B3` in Arara and `B2 + B4` in Boto. Cancel
  B3. Only B1's row should change, but B4 goes to Arara as `B1 + B4`, with no call.
- **A sorted file.** With those four bookings, just put B4's line before B3's. Nothing should
  change, but both rows are removed, and `B2 + B3` and `B1 + B4` are added, with no call. Shuffling
  the reservations changed the import or added moves in 164 of 3,682 generated lodges.

### Bug 2. Sorting the reservations has staff retype a row that is the same

One cabin, `Onca,double,1,1 double + 1 bunk`. Silva has B1 for 2 adults, and B2 and B3 for one child
each, all from 2027-03-01 to 2027-03-03. Run it, reverse the three lines, and run it on that import.

**Right answer:** "Nothing has changed", as the same guests have the same cabin on the same nights.

**What it did:** `REMOVE Silva B1 + B2 + B3` and `ADD Silva B1 + B3 + B2`, both in Onca.

### For the owner to decide
Each was seen, follows the rules as written or is a gap that they name, and could hurt a guest.

1. **Guests who are already at the lodge can be switched with no call.** The program doesn't know
   today's date, though the list is now daily. Moreau is in Arara from 01-06 to 01-13. On 01-09,
   close Arara for 01-11 and 01-12. The answer is `SWITCH … 7 nights from 2027-01-06 … from Arara to
   Boto` and "Nobody needs a call", though they have to move. Should past nights be fixed?
2. **Good news gets no call.** Costa was told "overbooked". Silva cancels, and Costa gets an `ADD`
   under "Nobody needs a call", with exit code 0. Staff may hold a cabin for guests who think that
   they have none. A promise that can be kept after all is just as quiet.
3. **A changed booking number loses its bed.** If a spreadsheet turns `0042` into `42` in the
   previous import, that booking counts as cancelled, with no warning. In a full lodge its cabin went
   to a larger party, and its guest was listed as "overbooked". Reissuing B3 as B3a does the same.
4. **Adding a child can cost a parent their bed.** A couple in the lodge's only double add a baby.
   The import then has 1 adult and 1 child, and the other adult is reported as unplaced.
5. **"Even in an empty lodge" can turn away a family that fits.** In four empty doubles, Silva has
   B1 for 1 adult and 2 children, and B2 for 2 adults. All of B1 is unplaced, and the call doesn't
   say that making the bookings one row would house them.
6. **"Overbooked" can be wrong even in four cabins,** if children were booked alone. Tatu is a lesser
   cabin with 3 singles. The suites are two doubles, and a single with 2 child beds. For one night,
   all in suites: Costa has 4 adults and 2 children, Moreau 2 and 1, and Silva 2 and 1, with 2 more
   children booked alone and promised Tatu. It places 9, though it accepts an import that places 10.
7. **A listed move can change or vanish for no reason that staff can see.** In 6 generated runs, all
   with children booked alone, a run on its own import said "Nothing has changed" but listed one
   move fewer. In another, one party's cancellation turned a second party's old move into a new one.
8. **Ditto marks hide a row.** If two closures in a row have just `"` as their reason, typed in a text
   editor, the second is read as part of the first's cell. That is valid CSV, and only the count of
   closures shows it. The example then put Moreau in Boto during its repair, with no call.
