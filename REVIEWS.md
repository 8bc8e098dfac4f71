# Reviews

## 2027-01-09, at 139a683

Three bugs were found. The first matters, and the other two are small.

### What was tried

All of it was in the built page, in Chromium.

- About 64,000 generated jobs, concentric and one shot, with saddles and corners up to 178°. A separate
  bench bent each pipe in three dimensions from the text of its sheet. It checked the stock, the margins,
  the rolls, the degrees, the gaps, the clashes and the arrival at the box. No proved rule was broken.
- About 1,000 random drags, keys and fixes on the samples, with Materials held against the sheets, and
  Undo back to the start. Nothing differed, and nothing panicked.
- Entries left half typed, keys during a drag, two tabs, full storage, the same file twice, a file cut
  short, replacing a job and getting it back, and the print styles. No work was lost.
- The largest route, with ten pipes and 11,000 pieces. No screen or fix took over about 3 seconds.

Unless a case says otherwise, it has three 3/4" pipes, the starting rules and a ceiling of 30' by 18'.
Places are in inches from the left wall and the top one, and an obstacle's is its top left corner.

### Bugs

**1. "Steer around" takes the pipes through a wall, or through a duct, if a box of that run already
touches one.** No flag then names the pipes.

- Input: Box A is at (4, 100), so that it's 2" into the left wall, and Box B is at (336, 100). A beam at
  (170, 0) is 10" by 216", from wall to wall. Press "Steer around Beam 1".
- Right answer: "No simple way round was found", as it says with Box A at (24, 100). There's no way round
  inside the room, and a fix shouldn't make a new clash.
- What it did: the route became (4, 100), (56.9, 100), (163.9, -7), (186.1, -7), (293.1, 100), (336, 100),
  which is outside the top wall. The flags fell from two to one, "Box A goes through a wall", and the sheets
  print marks for all 12 pieces under just that.
- With a duct: the route goes from (24, 100) by (300, 100) to (300, 80). Duct 1 is at (110, 85) and is 20" by
  131". Duct 2 is at (60, 0) and is 240" by 78", so only Box B touches it. "Steer around Duct 1" moves the
  middle of the group onto Duct 2's edge, from (105, 78) to (135, 78). The only flag left is "Box B runs
  into Duct 2". If the route goes straight on to a Box B at (336, 100), the fix leaves it alone.

**2. A shallow saddle's flag asks for a hang that can't be entered.**

- Input: one 3" pipe, with a bender radius of 5', goes from (24, 100) to (336, 100). It goes under a beam at
  (170, 0) that's 10" by 216", with a hang of 1/2" and 60° bends.
- Right answer: a change that can be made, such as a hang of 1" at 10°. README.md says that the flag "says
  what to change", and that a hang is at most 4'.
- What it did: the flag says `Enter a hang of 59" or more`, and the field then refuses 59". The smaller
  angle is only offered once a deeper hang has been entered.

**3. A concentric bend can miss README.md's limit on rounding, by a hair.** The last ticket's closing note
reported this, but README.md still gives the limit with no exception.

- Input: a job file with one 3" pipe, a bender radius of 5', 20' stock and a 200' ceiling. The route goes from
  (374, 500) by (1000, 500) to (385.661727707655, 620.5283771435444), which is a corner of exactly 168.9°.
- Right answer: the pipe ends within 1/8" of its place, since the run has two legs and an exact angle.
- What it did: cut to 186", with 84.5° at 4 1/2" and 84.4° at 92 15/16", it ends 0.135" off. The worst of
  6,000 such corners was 0.146". The ticket says that concentric marks mustn't change.

### Gaps, for the owner to decide

README.md allows each of these, but each could cost a crew some pipe. All show "Ready to bend".

- **A rounded angle can put the pipes into a duct.** On a ceiling that's 200' wide, the route goes from
  (24, 60) by (120, 60) to (2320, 62), past a duct at (2200, 66.5) that's 48" by 24". The corner is 0.052°, and
  is printed as 0.1°. Bent as printed, pipe 3 is 1/2" into the duct, and all three miss their places in the
  box by 1 13/16". Should a long run be flagged when rounding uses up its 1" of clearance?
- **Boxes can be far smaller than the NEC allows.** One 3" pipe gets 8" by 8" boxes under Materials, and that
  sheet doesn't say that the size only fits the group.
- **One-shot pipes can all but touch.** A 3" and a 1/2" pipe go from (24, 24) by (120, 24) to (120, 120). The flag
  says to widen the gap to 2 1/16", and that leaves about 1/16" between them in the corner. In four of the
  generated jobs, unflagged pipes overlapped once they were bent by their marks, by up to 1/64".
- **Two parts of a route need no room between them.** With a 720° limit, the route goes from (24, 60) by
  (300, 60), (300, 120), (200, 120), (200, 67) and (60, 67) to (60, 150). Two of its legs run side by side for over
  10', with 1/4" between them, though the gap is 2".
- **Fittings get little or no room.** A gap of 1/4" is taken, though couplings and locknuts have some width.
  And the margin is counted once for a piece's two ends: boxes at (24, 60) and (38, 60) get 2" pieces, each
  with two connectors that need 2".

## 2027-01-09, a second look, at 9b0e92e

Two more bugs were found, both in typing a measurement. The code hasn't changed since the review above,
so its bugs and gaps still stand. Cases have the same defaults as they do there.

### What was tried

All of it was in the built page, in Chromium. Touch was Chromium's emulation, and not a real phone.

- Touch, at a phone's size and a tablet's: taps, drags, pinches, a canceled drag and entries left half
  typed. About 5,700 random touches, keys, entries and fixes caused no panic, and 85 jobs that were
  edited that way had the same runs and flags after a reload.
- Printing to PDF, with the pages looked at: from dark mode, with saddles, with a flag, and with 60 boxes.
  Nothing was seen cut off.
- 8,000 generated jobs in the older format, against a build from before One shot (4e5e89a). Every mark
  and flag was the same.
- 15,000 pipes against a search of every way to cut them. None could have had fewer pieces, and no piece
  under a foot could have been longer without adding one.
- Taking a saddle flag's advice on the angle, in about 1,600 jobs. It never went round in a circle.
- Odd ways to type a length or a limit, odd job names through a file and back, unreadable storage,
  reordering the pipes, and long runs of arrow keys.

### Bugs

**1. On a touch screen, a measurement is lost without a word if you tap the plan after typing it.** The
old one stays, and the sheets are printed from that.

- Input: the route goes from (24, 100) to (336, 100), under a beam at (170, 0) that's 10" by 216" and
  hangs 7". On a phone or a tablet, tap the beam, tap its hang, and type 11. Then tap an empty part of
  the ceiling, as you would to put the keyboard away.
- Right answer: a hang of 11" and a drop of 12". The same steps with a mouse give that, and so does a tap
  on "Bend sheets" or on a tool. The ticket for saddles says that these choices are saved, and work on a
  phone.
- What it did: the field closed, the hang stayed at 7", and no notice was shown. The page says "Ready to
  bend", and the sheet says `8" drop at 30° under Beam 1`, which puts the pipes 3" into an 11" beam.
- A tap on a leg or on another obstacle loses it too. An obstacle's width and a box's place are lost in
  the same way, but the gap, in the sidebar, is kept.

**2. Typing a bend's new place can remove the bend and move a box.**

- Input: the route goes from (24, 24) by (120, 24) to (120, 140). To take the corner the other way round,
  select Bend 1, type 24 in "From left", press Tab, type 140 in "From top", and press Enter.
- Right answer: the bend is at (24, 140), and the boxes haven't moved, as when it's dragged there. At the
  least, a number that's typed for a bend shouldn't go to a box.
- What it did: the Tab removed the bend, and left the cursor in Box A's "From top". Only the panel's
  heading and caption tell it from the bend's. Box A then moved 9' 8", and the route became (24, 140),
  (43.5, 163.6), (100.5, 116.4), (120, 140), with 180° of bend and "Ready to bend".
- Typing "From top" first moves Box B instead. The arrow keys do it too: with Bend 1 selected, the eighth
  Shift+Left removes it, and the ninth moves Box A.

### Gaps, for the owner to decide

- **A hang isn't questioned when the largest pipe changes.** It's measured from that pipe's top, and the
  sidebar shows the pipes resting on a strut. In bug 1's job, make pipe 1 a 3" one. The drop stays 8",
  with "Ready to bend". If the strut stays where it was, that pipe is about 1 9/16" into the beam. Should
  the page ask for the hang again?
- **Nothing gives the angle that a box has to hang at.** From (24, 24) straight to (120, 140), both boxes
  are turned 50.4°. The key plan draws that, but Materials has only their sizes and centers.
- **A printed page can't be read alone.** Only the first names the job, and a flag is printed once, above
  its run. Four pipes of 2", 1", 3/4" and 1/2" go from (24, 36) by (90, 36) and (90, 162) to (300, 162),
  through a duct at (200, 150) that's 24" by 40". On Letter paper, page 3 has nine marks for A4-2, with no
  pipe size, bender radius or flag.
- **"Steer around" gives up on a duct that one run hits twice.** The route goes from (24, 60) by (300, 60)
  and (300, 120) to (24, 120), and the duct is at (150, 50) and is 24" by 80". Only Leg 1 is flagged, and
  the button finds "No simple way round". Drag that leg up 20", and the same button clears the other.
