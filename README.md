# Parallel Conduit Bends

A ceiling plan for a group of conduits that run side by side. Place beams, ducts and access boxes,
drag the route between them, and print the cut length and the pencil marks for every piece.

It's a web page with no server, written in Stet. Stet's pages are experimental, and this one has only
been tried in Chromium. Its marks have been checked by calculation and never on real pipe, so bend one
piece before you cut them all. The EMT figures weren't checked against the code book. Fittings are
given no width, so see that your couplings and locknuts fit in the gap.

    stet run --watch    # serves it at http://127.0.0.1:8080 (needs Node 22.15 or later)
    stet test           # some of the tests need Chromium
    stet prove
    stet release        # writes the site to site/dist

## Using it

- **Plan.** Drag a straight part of the route to slide it, a white dot to move a bend, or a box to
  have the route follow. Beside a box, a slide makes its own sidestep. The tools add beams, ducts and
  boxes, and the sidebar has the pipes, the gap and the crew's rules. A flag for a clash or for too
  much bend has a button that looks for a fix. A way round can add enough bend to need a box. A clash's
  flag can also take you to going under, unless it's a box that's in the way. A fix never takes the
  pipes into a wall, a beam or a duct that they were clear of, whatever is flagged already. The leg or
  bend that's steered round one obstacle may still hit another that it hit before.
- **Bend sheets** has a card for each piece, with its marks, angles and directions, and shows each
  saddle from the side.
- **Materials** has what to order, where the boxes hang, and which offcuts to use.

The browser keeps one job, and the page asks before it replaces your work with another. A browser
that crashes can lose the last minute's changes. The Job menu saves the job as a file, and has four
samples. Lengths can be typed as `3' 6 1/2"` or `42.5`, and a bare number is in inches.

With the keyboard, Tab selects each part of the plan, the arrow keys move it, and Enter goes to its
measurements. After Escape, the arrow keys pan.

A part's measurement is entered by Enter, by leaving its field, or by any press on the plan, with a
mouse or a finger. Escape cancels it. If it's canceled or can't be used, a notice says so.

A bend goes if it's left on the box or bend next to it, or in line between the two. Its "From left" and
"From top" can be typed in either order, since it only goes at Enter or once both fields are left. When
the selected part goes, nothing is selected.

## Concentric or one shot

"Bends", under Crew's rules, is for the whole job, and is printed at the top of the sheets. A job starts
at Concentric, even a new ceiling that keeps the crew's other rules.

**Concentric** keeps the gaps even through every corner. Most pipes then need a wider radius than their
bender has, so their bends are made as several shots, which stay within 1/8" of the true arc.

**One shot** takes fewer marks, where looks matter less.

- **Each pipe bends on its own bender's radius,** as a lone pipe does. That's one mark for up to 90°.
  A sharper bend is split into shots that follow each other directly.
- **Its straights stay in its lane,** so its curve rounds the corner where its own two lines would meet,
  and the marks are staggered. Pipes of one size open out a little there. Cut lengths, couplings and
  Materials follow from those curves.
- **A bend takes the same room along its legs** as a concentric one, and all of that stays at full
  height. So the same legs are too short, the same saddles fit, and a run has the same degrees.
- **The outer pipes reach farther into the corner.** They're drawn that way, and clashes and their
  fixes go by that shape, from the inner pipe to the outer one.
- **Neighbors keep at least 1/4" between them, as drawn,** which is the least gap that can be entered.
  A pipe on a wide bender cuts the corner, and so can close in on one on a tighter bender just inside
  it, as a 3" pipe does a 1/2" one in a 90° with a 2" gap. Exactly 1/4" is enough. With less, the bend
  is flagged as too close and the run gets no marks. The flag gives the least gap that keeps the 1/4",
  if that's a foot or less. Rounding the marks can still take from that space, so allow some more for
  that and for fittings.
- **The limit on rounding, below, is the same.** In a wide group, the outer pipes' corners can be so far
  beyond the route's that a rounded angle would swing them past it. Their curves are then nudged along
  the first leg, by just enough. For ten 3/4" pipes 2" apart, that's under 1/16" up to 150°. And if a
  corner of exactly 102.5°, say, is split into shots that differ by a tenth, the second starts just
  where the first ends, which can be 1/16" from a concentric lone pipe's mark.

## Going under

Each beam or duct is gone round or gone under. For under, enter how far it hangs below the top of the
largest pipe, from 1/4" to 4', and pick 10°, 22.5°, 30°, 45° or 60°. Until that depth is entered, the
clash stays. Both are remembered if you go back to going round.

- **A saddle** is made wherever a straight comes within 1" of the obstacle, by the shortest way, square
  or slantwise. The whole group drops by the depth plus 1", runs level and comes back up. Every pipe
  bends down, up, up and down, each in one shot on its own bender.
- **Its four corners are abreast** across the group. The level part is the shortest that has every pipe
  straight and level wherever the group is within 1" of the obstacle, so the widest bender sets it.
- **Saddles on one straight that would overlap become one,** with the deeper drop and the smaller
  angle, until none overlap. They're joined in order along the run, and may touch without joining.
- **Boxes and the route's own bends stay at full height,** so they still clash with what's gone under.
  A saddle has to be clear of their curves, and the crew's margin from a box. If it isn't, or its drop
  is too shallow for some pipe's curves, the run gets no marks, and its flag says what to change. Its
  degrees still count, and the run is still checked for clashes.
- **Its bends are like any other.** They count against the limit, keep couplings off and lengthen the
  pipes.
- **The plan is seen from above.** It's shaded where the group is low, and ↓8" is a drop of 8".
  Between a sideways bend and an up or down one, a piece is rolled a quarter turn. Clockwise is as you
  look along it, away from the end that's measured from.

## The rules that it keeps

"Proved" means that Stet has checked it for every possible job. The proofs are about the numbers behind
the sheets, and these parts of every rule are only tested:

- **The geometry.** That's how long each pipe is, the angle of a corner on the plan, and where each mark
  goes. So it isn't proved that pipe bent by the marks follows the drawing, or reaches the next box.
- **Finding things on the plan:** clashes with beams, ducts and walls, places where the route crosses
  itself, and where a saddle is needed.
- **The screens.** That's reading what you type, dragging, the one-click fixes, and all that's drawn or
  printed, including the flags.

| Rule | Proved | Only tested |
|-|-|-|
| No piece is longer than the stock | A pipe's pieces add up to its length, and none is over the stock. The cut list never takes more from a stock length than it holds. | That the cut list has every piece once. |
| No coupling falls inside a bend | Every bend is wholly on one piece, and at least the crew's margin from any coupling. That goes by its marks, its angles and the bender's radius. Cutting gives up only if the bends leave no place for a coupling in a whole stock length. | That a bend keeps couplings off no more pipe than it needs. That no other way has fewer pieces. |
| A piece that's too short is flagged | A run is flagged if any piece is shorter than the crew's margin. That's one margin for the whole piece, and not one for each end. | That the shortest piece is as long as it can be, up to a foot, without adding a piece. |
| A run with too much bend is flagged | Every stretch from one box to the next is a run. It's flagged exactly when its bends add up to more than the limit. Left and right both count, each rounded to 0.1°, and so do a saddle's four. Each pipe's shots add up to that same total. | Just the parts above. |
| Pipes keep their order | Every run with marks has the same pipes in the crew's order, in lanes that are exactly one gap apart. At each bend they all turn the same way, by the same angle. None is given a radius under the minimum for its size. | That they turn the way that the route does. That the benders are the ones that the crew entered. |
| Concentric bends keep the gaps even | Two pipes' radii differ by exactly their spacing, and are the tightest that all of the benders can make. | That the shots stay within 1/8" of those arcs. |
| One-shot bends use each pipe's own bender | Every corner is made the way that the job says. With One shot, each pipe bends on its own bender's radius, with one mark up to 90° and more beyond that. If two neighbors are found to be under 1/4" apart, the run gets no marks. | Measuring that space, and the gap that the flag advises. They go by the drawing, so rounded marks can still take from the space. That the same legs and saddles fit either way. |
| Bends fit between the boxes | A run gets no marks unless it leaves its box square, its curves don't overlap, and it has the crew's margin of straight pipe at each box. After the last shot, that margin may be 1/16" short. A saddle has to fit in the same way, and be deep enough for its curves. | The room that each curve and saddle needs. The margin before the first mark. |
| A saddle clears what it goes under | Its drop is 1" more than the deepest hang that was entered for its obstacles, and its angle is the smallest of theirs. Joining saddles loses no obstacle, and leaves none overlapping the next. Every pipe bends down, up, up and down by that angle, in one shot each. | That the marks make that drop in the right place, and bring the pipes back to full height with their gaps. That only saddles that overlap are joined. |
| No mark is for 0° | Every bend on a piece, and each of its marks, is for at least 0.1°. Every corner that rounds to that much is bent. | The count of bends on a run's card. |
| A piece is rolled the right way | Each roll turns the piece from the last bend's direction to the next one's. There's none between two bends that go the same way. | That "clockwise" matches the way that the sheets say to look along the pipe. |
| A run that can't be bent gets no marks | A run has no marks exactly when it has one of these flags: a leg is too short, it leaves a box askew, it crosses the route, its pipes would be too close, a saddle can't be made, or it can't be cut. A run that hits a beam, a duct or a wall, or is over the limit, still has its marks. | Just the parts above. |

One thing is checked each time that a pipe is cut, and isn't proved: that its bends lie between its two
ends. If they didn't, the page would fail and give no marks. And the last box keeps its margin because
a pipe is lengthened where rounding would take from it.

The main claims are on `lay_out`, in [layout.stet](site/src/rules/layout.stet), which works out what
every screen draws. `Piece.steps`, in [pieces.stet](site/src/rules/pieces.stet), carries them to the
numbers on a sheet.

For what's only tested, [jobs.tests](site/src/rules/jobs.tests) generates whole jobs, with up to ten
pipes and nine legs, corners of any angle up to 150°, boxes with turns in them, and the crew's own
stock, margin and radii. The strongest tests use those:

- [bench.tests](site/src/rules/bench.tests) bends imaginary pipe, using only the marks and the bender's
  radius. Each pipe has to reach its place in the next box, within the limit on rounding that's given
  below, on its own side of its neighbor and at the right gap. One-shot pipes only have to keep clear.
- [rolling.tests](site/src/rules/rolling.tests) does that in three dimensions, with the sheets' rolls.
  Each pipe has to pass 1" below all that it goes under and reach the box at full height, within that
  same limit.
- [under.tests](site/src/rules/under.tests) finds the saddles by a separate model, with obstacles at
  every slant, and compares their corners, degrees and flags.
- [one_shot.tests](site/src/rules/one_shot.tests) finds each one-shot pipe by a separate model, and
  measures the space between every two in each corner. It also lays each job out both ways.
- [flags.tests](site/src/rules/flags.tests) sets ducts and walls just inside and outside the pipes'
  reach, by a separate model of where the pipes are, and looks for crossings that aren't flagged.

[safe_fixes.tests](site/src/rules/safe_fixes.tests) presses every fix on jobs that already have flags,
and measures by that model how near the pipes come to each wall and duct.

## What the brief left open

- **The ceiling is flat,** and only a saddle leaves full height. The route is flagged if it's drawn
  within 1" of a beam or a duct that it doesn't go under, and may be from a little farther off, at an
  obstacle's corner or round a wide curve.
- **A mark is where a shot's curve starts.** Nothing is allowed for springback, stretch, or the stop
  inside a coupling.
- **Marks are rounded to 1/16", and angles to 0.1°,** so even perfect bending leaves a pipe a little
  off its place in the next box. The limit is 1/16" for each leg of the run, and for each corner,
  another 1/8" for every 10' of route from there to the box. A corner that's a whole number of tenths,
  as the usual angles are, doesn't add that second part. One of 9.46° is printed as 9.5°, and 100' on,
  its pipes are 0.79" out. They swing together, so they keep their gaps. Saddles add 1/16" for each
  100° of their bends, and only that part can put a pipe too high or too low, at the box or under a
  beam. From above, a saddle can be as far off its place as the rest of the pipe. No flag is raised for
  any of this.
- **A corner that rounds to 0° isn't a bend.** It gets no mark, isn't counted and keeps no coupling off,
  and the pipes go straight through it. The limit on rounding still applies to it. It can only come from
  an opened job, since a change to the route removes it.
- **The pipe is EMT,** from 1/2" to 3", and there can be ten of them. Each radius starts at the NEC's
  minimum for a full-shoe bender. Real benders differ, so enter your own under Crew's rules. If an
  edited file has a tighter one, the minimum is used.
- **A run that exactly meets the limit isn't flagged,** and a turn inside a box doesn't count.
- **Boxes are square, and sized to fit the group** and not by the NEC's rules for pull boxes. Pipes end
  at a box's wall, and have to leave square to one.
- **A run gets no marks** if its bends overlap, it leaves a box askew, it crosses the route, two of
  its pipes would be too close, a saddle can't be made, or it can't be cut. With any other flag it keeps its
  marks, and the flag is printed above them.
- **A run whose bends overlap, or that's askew, has no shape.** Only its boxes are checked for clashes
  until that's mended. Another run that crosses it, as it's drawn, is flagged and gets no marks.
- **Pieces are as long as they can be,** except that a coupling moves back to avoid leaving less than a
  foot. Where bends don't allow that, the shortest piece is made as long as it can be. It's flagged if
  it's under the crew's margin.
  The cut list allows 1/16" for the saw, and may not use the fewest lengths.
- **A route is one line of up to 120 bends and boxes,** with no branches, on a ceiling of up to 200'.

## The code

In site/src, rules/ has plain functions and all of the claims, state/ has the vars, and views/ has the
markup and its styles. A `Plan` is rounded into a `Track` for each run, whose straights may have
saddles (saddle.stet). Each pipe follows that (bending.stet), and is cut up (cutting.stet and
pieces.stet).

It uses Stet's look, tabs, menus, dialog, toasts, tooltips, shortcuts, icons, uploads, sortable,
data_table, undo and gestures. Three parts that might have fitted were left:

- **extra/zoomable's frame** pans on a drag, and here a drag usually moves something. The plan uses
  extra/gestures, with zoomable's buttons.
- **extra/panes,** since the plan's lettering is sized from a fixed layout, which stacks on a phone.
- **extra/data_table for the bend sheets,** where each piece is a card with pictures, and its marks
  have to stay in order. The tables under Materials use it.
