# Reviews

## 2027-01-08, at c9e8136

I drove the built page in Chromium, with a mouse and keys. That covered mirroring again and again, Undo, keys in mid-drag and behind dialogs, two tabs, full storage, damaged files, odd numbers and a phone's width. Suggestions with up to 52 kinds in the box took under a second, and 20 close rings of 960 pieces in all took 2 to 4 s a change. On the rules alone, I compared the scrapes of 600 random tables with those of their mirror images. I also ran 400 random sessions of building, mirroring, reopening, laying and swapping. I found no lost plan, no panic and no fault in Mirror.

Every case below was seen on the page. Unless it says otherwise, it's in HO gauge, on a table of 3,000 × 2,000 mm, with 2 mm and 1° allowed.

### Bugs

**1. Where an oval has a reversing loop, a suggestion's gap isn't the one that it leaves.**

Own two right switches W (400 mm, radius 400 mm, 90°), four curves Q (radius 400 mm, 90°), and the straights S400, S398.5 and two of S401.5. On a bare table:

1. Add W "taking its branch", W "from its branch", and Q to the left twice.
2. From the second W's straight leg, add S401.5, and Q to the right twice. That closes a reversing loop, with 1.50 mm.
3. Choose the first W's straight leg as A, and the other loose end as B. One straight will now complete the oval.
4. Lay the first suggestion, which reads "Fits, S400, Gap 0.00 mm".

- **Right:** the card and the loop that it closes have the same gap. SPEC.md has a suggestion show its leftover error, and README.md says that the loop "is left with that same error". The oval's sides are 800 and 801.5 mm, so its gap is 1.50 mm.
- **Seen:** the card promises 0.00 mm, and the page then says "The loop is closed, with 1.50 mm and 0.00° left over." Both loops in Checks read 1.50 mm, and none reads 0.00.

The other two cards both read "Fits, Gap 1.50 mm", though S401.5 makes the oval exact and S398.5 leaves it 3 mm out. After laying S401.5, Checks lists two reversing loops and no circuit, and **Run trains** is disabled. Build the same track oval first (W straight on, S401.5, and Q to the right twice, then all that again), and it lists a circuit that's closed at 0.00 mm, with **Run trains** enabled.

**2. Open moves track that's still partly on the table.** This one is small.

Own one 900 mm straight, add it, and drag it by its left part until it starts at x = 2,600, so 400 mm of it is on the table. Open a file of that plan.

- **Right:** it stays at 2,600. README.md says that opening moves only a section that's "wholly off the table".
- **Seen:** it starts at 2,550, and nothing says that it moved. Making the table *deeper*, from 2,000 to 2,100 mm, moves it to 2,550 too.

### For the owner to decide

README.md names or allows each of these but the last, and each could hurt someone.

- **An oval that's out of tolerance gets no warning.** Lay S398.5 in bug 1. The oval is 3 mm out, but the page says "The loop is closed, with 1.50 mm", and every loop in Checks reads "Closed".
- **Cars can hit each other near a switch, unreported.** In the HO starter box, add S239, Right "taking its branch" and R1 to the left, and then S239 on the switch's straight leg. R1 ends 31 mm from that straight, and the cars are 36 mm wide. Checks finds nothing.
- **Track can cross the piece that it's joined to.** Add a right switch (600 mm, radius 400 mm, 15°) "taking its branch", and a curve (radius 360 mm, 90°) to the left. It runs right across the straight leg, and Checks finds nothing.
- **Laying a suggestion can move a kept piece,** though Help offers Keep for one that's glued down. Put S200 at (200, 1000), and then a kept 2,000 mm straight at (600, 1000), turned 0.9°. Laying the S200 that "Fits" between them swings the kept one's far end by 31 mm.
- **Two uses of New lose a plan.** "Clear the table", then "Show the example", then a reload: "Bring back the previous plan" gives the cleared table, and the track plan is gone.
- **Mirroring twice can change which switch is used.** Own the left switches "L hand" and "L motor" and one right switch, all of one size. Mirror "L motor" twice, and it's "L hand".
- **"No run of up to 6 spare pieces joins them" can be untrue.** On a table 1,000 mm deep, put S200 at (1000, 500), with S200 and four Q spare, and choose its two ends. That oval is exact, and only leaves the table.
- **Two straights can be a closed circuit.** With 10 mm allowed, add a 5 mm straight twice.
- **Sleepers that overlap only at the tips aren't reported.** Put one S200 from (800, 1000) to (1000, 1000), and another heading down the table from (1000.5, 1000.5). Their corners overlap by 14 mm each way, and Checks finds nothing.
