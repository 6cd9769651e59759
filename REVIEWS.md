# Reviews

Bugs 1, 3, 4, 5 and 6 have since been fixed. Bugs 2 and 7 are open, and README.md gives them as limits.

## 2027-01-08, at c9e8136

I drove the built page in Chromium, with a mouse and keys. That covered mirroring again and again, Undo, keys in mid-drag and behind dialogs, two tabs, full storage, damaged files, odd numbers and a phone's width. Suggestions with up to 52 kinds in the box took under a second, and 20 close rings of 960 pieces in all took 2 to 4 s a change. On the rules alone, I compared the scrapes of 600 random tables with those of their mirror images. I also ran 400 random sessions of building, mirroring, reopening, laying and swapping. I found no lost plan, no panic and no fault in Mirror.

Every case below was seen on the page. Unless it says otherwise, it's in HO gauge, on a table of 3,000 × 2,000 mm, with 2 mm and 1° allowed.

### Bugs

**1. Where an oval has a reversing loop, a suggestion's gap isn't the one that it leaves.**

Own two right switches W (400 mm, radius 400 mm, 90°), four curves Q (radius 400 mm, 90°), and the straights S400, S398.5 and two of S401.5. On a bare table:

1. Add W "taking its branch", W "from its branch", and Q to the left twice.
2. From the second W's straight leg, add S401.5, and Q to the right twice. That closes a reversing loop, with 1.50 mm.
3. Choose the first W's straight leg as A, and the other loose end as B. One straight will now complete the oval.
4. Lay the first suggestion, which reads "Fits, S400, Gap 0.00 mm".

- **Right:** the card and the loop that it closes have the same gap. SPEC.md has a suggestion show its leftover error, and README.md says that the loop "is left with that same error". The oval's sides are 800 and 801.5 mm, so its gap is 1.50 mm.
- **Seen:** the card promises 0.00 mm, and the page then says "The loop is closed, with 1.50 mm and 0.00° left over." Both loops in Checks read 1.50 mm, and none reads 0.00.

The other two cards both read "Fits, Gap 1.50 mm", though S401.5 makes the oval exact and S398.5 leaves it 3 mm out. After laying S401.5, Checks lists two reversing loops and no circuit, and **Run trains** is disabled. Build the same track oval first (W straight on, S401.5, and Q to the right twice, then all that again), and it lists a circuit that's closed at 0.00 mm, with **Run trains** enabled.

**2. Open moves track that's still partly on the table.** This one is small.

Own one 900 mm straight, add it, and drag it by its left part until it starts at x = 2,600, so 400 mm of it is on the table. Open a file of that plan.

- **Right:** it stays at 2,600. README.md says that opening moves only a section that's "wholly off the table".
- **Seen:** it starts at 2,550, and nothing says that it moved. Making the table *deeper*, from 2,000 to 2,100 mm, moves it to 2,550 too.

### For the owner to decide

README.md names or allows each of these but the last, and each could hurt someone.

- **An oval that's out of tolerance gets no warning.** Lay S398.5 in bug 1. The oval is 3 mm out, but the page says "The loop is closed, with 1.50 mm", and every loop in Checks reads "Closed".
- **Cars can hit each other near a switch, unreported.** In the HO starter box, add S239, Right "taking its branch" and R1 to the left, and then S239 on the switch's straight leg. R1 ends 31 mm from that straight, and the cars are 36 mm wide. Checks finds nothing.
- **Track can cross the piece that it's joined to.** Add a right switch (600 mm, radius 400 mm, 15°) "taking its branch", and a curve (radius 360 mm, 90°) to the left. It runs right across the straight leg, and Checks finds nothing.
- **Laying a suggestion can move a kept piece,** though Help offers Keep for one that's glued down. Put S200 at (200, 1000), and then a kept 2,000 mm straight at (600, 1000), turned 0.9°. Laying the S200 that "Fits" between them swings the kept one's far end by 31 mm.
- **Two uses of New lose a plan.** "Clear the table", then "Show the example", then a reload: "Bring back the previous plan" gives the cleared table, and the track plan is gone.
- **Mirroring twice can change which switch is used.** Own the left switches "L hand" and "L motor" and one right switch, all of one size. Mirror "L motor" twice, and it's "L hand".
- **"No run of up to 6 spare pieces joins them" can be untrue.** On a table 1,000 mm deep, put S200 at (1000, 500), with S200 and four Q spare, and choose its two ends. That oval is exact, and only leaves the table.
- **Two straights can be a closed circuit.** With 10 mm allowed, add a 5 mm straight twice.
- **Sleepers that overlap only at the tips aren't reported.** Put one S200 from (800, 1000) to (1000, 1000), and another heading down the table from (1000.5, 1000.5). Their corners overlap by 14 mm each way, and Checks finds nothing.

## 2027-01-08, second review, at af7360c

I looked where the first review didn't: touch (as Chromium emulates it), what a click on the table really hits, ends that overshoot, slow swap searches, the focus and menus, double clicks, odd names and five more screen sizes. I also ran 113 random sessions on the built page, measuring every joint by my own geometry, and compared the scrapes of 36 pairs of rings with a formula, for cars of 20 to 600 mm. Those two found nothing, and I saw no panic and no lost plan. I didn't try a real phone or another browser.

Every case below was seen on the page, at 1,440 × 900 with a mouse unless it says otherwise. A phone is 390 × 844, with touch. The numbers go on from the first review's, whose bugs I didn't try again.

### Bugs

**3. Clicking a loose end's dot can choose a different end.**

Under New, take the HO box. Add Right "going straight on", and press Escape. Click the middle of the white dot on its straight leg, and add S239.

- **Right:** the straight leg is A, and S239 goes on it. README.md says to click a loose end, and the page says that those "are the white dots".
- **Seen:** the branch is A, and S239 is joined to the branch. The OO and N boxes choose the branch too. Only 30% of the dot chooses its own end, and on a phone none of it does, until you zoom in.

It also hits two ends that nearly meet, which is what the page is for. In the HO box, add S239, R1 to the right six times, S231, and R1 to the right six times. The ends overshoot by 8.14 mm.

- **Right:** a tap on the S239's dot makes it B, and the search runs.
- **Seen, on a phone:** the tap lets go of A, and another chooses A again. No part of that dot chooses its end at any zoom, though a tap 12 pixels beside it can. With the two straights exchanged, the ends fall short, and the tap goes wrong in the same way. With a mouse, the middle of the dot gives the wrong end where they overshoot.

**4. A pinch that starts on track moves the track, and doesn't zoom.**

On a phone, in the example, put one finger on the bare table at (1400, 450), and a second on the inner oval at (1300, 900). Spread them up and down the screen, by 40 pixels each.

- **Right:** it zooms, as it does when both fingers are on bare table, and the plan doesn't change. The track is 6 pixels wide there, so a finger can't easily keep off it.
- **Seen:** there's no zoom. All 51 pieces move 266 mm toward the front, nine of them hang over the edge, and that's saved. Undo is the way back, until a reload. With both fingers on track, it moves too. With only the first on track, it neither moves nor zooms.

**5. A search for swaps can freeze the page for four minutes, with nine pieces on the table.**

On a table of 3,000 × 2,000 mm, own these, which is 29 kinds, and one 1,900 mm straight:

- Ten of each straight: 188.3, 171.7, 94.2, 77.5, 70.8, 64.3, 229.3, 236.1, 360 and 30 mm.
- Ten of each curve, by radius: 360 (30°, 15°, 7.5°), 437.5 (30°, 15°, 7.5°, 24.3°, 5.7°), 515 (30°, 15°, 7.5°), 579.3 (30°, 15°), 643.6 (30°, 15°), 902 (15°) and 1,114.6 (12.1°).
- Four switches of each hand: 188.3 mm, radius 437.5 mm, 24.3°.

Lay four S188.3 from (400, 1000), and four more from (1353.2, 1000). Run the long straight down the table from (1250, 50), through the gap between them. Allow 20 mm and 10°, choose the gap's two ends, and press **Try swapping track**.

- **Right:** an answer in seconds, or a way to stop. The suggestions for the same gap take 1 s, and the worst that README.md warns of is 38 s.
- **Seen:** the page is frozen for 235 s, and then says that no swap closes the gap. It takes 36 s with 10 mm and 5° allowed, and 8 s with 2 mm and 1°.

**6. Two ends that overshoot by 4 mm or more are reported as a scrape.**

Build the oval of bug 3, with S239 first, and open Checks.

- **Right:** an overlap, and no scrape, since there's only one line. README.md says that two loose ends that face each other in line don't scrape.
- **Seen:** the overlap, and also "Scrape 1, 48.9 mm too close. The tracks are 0.0 mm apart, center to center, and two cars need 48.9 mm." The two flags are drawn on top of each other. Two straights in line do the same at 4 to 20 mm of overshoot, and not at 3 mm.

**7. "Move it down 1 mm" can move a section 114 mm sideways.** This one is small.

In the HO box, add S239 seven times. Click the last one, which hangs over the right edge, and press Shift+S.

- **Right:** the line starts at (960, 151), as Help says, or else stays where it is.
- **Seen:** it starts at (846.05, 151), and nothing says why.

### For the owner to decide

- **Correcting the car's length leaves its trucks wrong.** In the example, enter 30 as the length by mistake, and then 303 again. The truck centers have gone from 218 to 22 mm, with no message, and the one scrape of 2.2 mm is now two, of 3.5 and 3.4 mm. Neither README.md nor Help says that the trucks can move.
- **A refused number doesn't say what's allowed.** Enter 1828.8 as the table's width, which is six feet, and press Tab. It goes back to 2400, and the notice reads "Table widthmm: This isn't valid." A gap of 50 mm gets "Gap allowedmm: This isn't valid."
- **Keys act on the track while the New menu is open.** Select a piece, open New and press Backspace, and the piece is put back.
