# Parallel Conduit Bends

This page is for electricians who run several conduits side by side. You draw the ceiling's beams, ducts
and access boxes, and drag the group's route between them. The page divides each pipe into stock lengths,
and prints the pencil marks, angles and directions for bending every piece.

It runs in the browser, with no server, and is written in Stet. To start it, install Stet and Node 22.15
or later, run this in the project's folder, and open http://127.0.0.1:8080.

    stet run --watch

The marks have been checked by calculation and never on real pipe, so bend one piece before you cut them
all, and read [the limits](#limits) first.

## A first job

This takes two 3/4" pipes round a corner and under a beam. It starts from the sample that a first visit
shows. Press Enter after each length that you type.

1. Open the **Job** menu, and choose **New ceiling**.
2. Under **Pipes**, remove the first two, which leaves two 3/4" pipes with a 2" gap.
3. Click near the ceiling's top left corner, and then well below and to the right of that. Those clicks
   place Box A and Box B, and the pipes join them.
4. Click Box A, and enter `2'` in **From left** and `2'` in **From top**. Then click Box B, and enter `5'`
   and `12'`.
5. Click **Beam**, and then **Put one in the middle**. Enter `0` in **From left**, `7'` in **From top**,
   `30'` in **Width** and `10` in **Depth**. A flag says "Leg 2 runs into Beam 1."
6. Click **Go under Beam 1**, and enter `7` for how far it hangs. The page says "Ready to bend", with
   210° of the 360° that a run may have.
7. Open **Bend sheets**, and click **Print**.

The sheets have a card for each of four pieces. These are the marks for pipe 2, on the inside of the corner:

| Piece | Cut to | Mark | Bend |
|-|-|-|-|
| A2-1 | 114 1/8" | 26 1/16" | 90° right |
| | | 69 7/8" | Roll a quarter turn counterclockwise, then 30° down |
| | | 85 13/16" | Roll over, then 30° up |
| | | 100 3/16" | 30° up |
| A2-2 | 33 1/16" | 2" | 30° down |

Pipe 1 needs a wider corner to keep the gap even, so it makes its 90° as three small bends, or *shots*, of
30°. The four bends under the beam are a *saddle*. The **Materials** screen says what to order, where the
boxes hang and which offcuts to use.

## What's proved and what's only tested

"Proved" means that Stet has checked it for every possible job. The proofs are about the numbers behind
the sheets. Three things are only tested, for every rule:

- **The geometry** is each pipe's length, each corner's angle and direction, and each mark's place. So it
  isn't proved that pipe bent by the marks follows the drawing, or reaches the next box. The tests bend
  imaginary pipe from the sheets to check that.
- **Finding things on the plan** covers clashes, crossings and where a saddle is needed.
- **The screens** cover what you type and drag, the one-click fixes, and all that's drawn or printed.

A *run* is the route from one box to the next. The *margin* is the straight pipe that the crew wants
beside a coupling or a box.

| Rule | What's proved | What else is only tested |
|-|-|-|
| No piece is longer than the stock. | A pipe's pieces add up to its length, and none is over the stock. The cut list never takes more from a stock length than it holds. | The cut list has every piece once. |
| No coupling falls inside a bend. | Going by its marks and its bender, every bend is wholly on one piece, and the margin from any coupling. Cutting gives up only if a whole stock length has no place for a coupling. | A bend keeps couplings off no more pipe than it needs. No other way to cut has fewer pieces. |
| A piece that's too short is flagged. | A run has a flag if any piece is shorter than the margin. | Couplings move back to make the shortest piece as long as it can be, up to a foot, without adding a piece. |
| A run with too much bend is flagged. | It's flagged exactly when its bends add up to more than the crew's limit. Left, right and a saddle's four all count, but a turn inside a box doesn't. Each pipe's shots add up to that total. | |
| Pipes keep their order. | Every run with marks has the same pipes in the crew's order, in lanes that are exactly one gap apart. None is given a radius under the minimum for its size. | The benders are the ones that the crew entered. |
| Every bend is made the way that the job says. | All the pipes turn the same way, by the same angle. With **Concentric**, their radii differ by exactly their spacing, and are the tightest that all the benders can make. With **One shot**, each uses its own bender's radius, with one mark up to 90° and more beyond that. | Concentric shots stay within 1/8" of their arcs. A bend takes the same room either way, so the same legs and saddles fit. |
| Bends have the room that they need. | A run gets no marks unless it leaves its box square, its curves and saddles don't overlap, and it has the margin at each box. Each saddle has to be deep enough for its curves, and one-shot neighbors have to measure at least 1/4" apart. After the last shot, the margin may be 1/16" short. | The room that a curve or a saddle needs, the space between neighbors and the margin before the first mark are measured rightly. |
| A run that can't be bent gets no marks. | It has none exactly when it's flagged for lacking that room, for crossing the route, or for a pipe that can't be cut. With any other flag it keeps its marks. | The flags are printed above the marks. |
| A saddle clears what it goes under. | It drops 1" more than the deepest hang that was entered for its obstacles, at the smallest of their angles. Joining saddles loses no obstacle, and leaves none overlapping the next. Every pipe bends down, up, up and down, in one shot each. | The marks make that drop in the right place, and bring the pipes back with their gaps. Only saddles that overlap are joined. |
| No mark is for 0°. | Every bend and every mark is for at least 0.1°, and every corner that rounds to that much is bent. | A corner that rounds to 0° isn't counted, and keeps no coupling off. |
| A piece is rolled the right way. | Each roll turns the piece from the last bend's direction to the next one's. There's none between two bends that go the same way. | Clockwise is as you look along the piece, away from the end that's measured from. |

That a pipe's bends lie between its ends isn't proved, but is checked each time that one is cut. If they
didn't, the page would fail and give no marks.

## The other rules

These are only tested.

### Editing

- Drag a straight to slide it, a white dot to move a bend, or a box to have the route follow. Beside a
  box, a slide makes its own sidestep.
- Tab selects each part of the plan, the arrow keys move it, and Enter goes to its measurements. After
  Escape, the arrow keys pan.
- A length can be typed as `3' 6 1/2"` or `42.5`, and a bare number is in inches. A part's measurement is
  entered by Enter, by leaving its field, or by any press on the plan. If Escape cancels it, or it can't
  be used, a notice says so.
- A bend goes if it's left on its neighbor, or in line between its two. A typed bend stays until Enter or
  until both of its fields are left, so you can type them in either order. When the selected part goes,
  nothing is selected. Any change to the route also removes a corner that rounds to 0°.
- The browser keeps one job, and the page asks before it replaces your work. A crash can lose the last
  minute's changes. The Job menu saves the job as a file, and has four samples.
- A route is one line of up to 120 bends and boxes, on a flat ceiling of up to 200'. It has up to ten EMT
  pipes, from 1/2" to 3". Boxes are square and sized to fit the group, and pipes end at their walls.

### Clashes

- A run is flagged if it's drawn through a wall, or within 1" of a beam or a duct that it doesn't go under.
  It may be flagged from a little farther off at an obstacle's corner or round a wide curve.
- A run that's askew or has a leg that's too short has no shape, so only its boxes are checked for
  clashes. Another run that crosses it, as it's drawn, is still flagged.
- A flag for too much bend, or for pipes that hit an obstacle, has a button that looks for a fix. A fix
  never takes the pipes into a wall or an obstacle that they were clear of. A steered part may still hit
  another that it hit before, and a way round can add enough bend to need a box.

### Going under

- Enter how far the obstacle hangs below the top of the largest pipe, from 1/4" to 4', and pick 10°,
  22.5°, 30°, 45° or 60°. The clash stays until the hang is entered. Both are remembered if you go round
  again.
- A straight gets a saddle wherever it comes within 1" of that obstacle, square or slantwise. Boxes and
  the route's own bends stay at full height, so they still clash with it.
- A saddle's corners are abreast across the group. Its level part is the shortest that has every pipe
  level within 1" of the obstacle, so the widest bender sets it.
- Saddles that would overlap on one straight are joined, in order along the run, though they may touch.
  One that doesn't fit still counts its degrees, and its run is still checked for clashes.
- The plan is seen from above. It's shaded where the group is low, and ↓8" is a drop of 8".

### One shot

- "Bends", under Crew's rules, is for the whole job, and is printed on the sheets. Every new job starts at
  Concentric. One shot takes fewer marks, but the gaps aren't even in the corners.
- Each pipe's straights stay in its lane, so the marks are staggered and the outer pipes reach farther
  into the corner. Lengths, couplings and clashes go by those curves.
- A flag for neighbors that are too close gives the least gap that would do, if that's a foot or less.
- To keep to the limit on rounding, a wide group's outer curves may be nudged along the first leg. For the
  same reason, the uneven shots of an exact angle, such as 102.5°, each start just where the last ends.

### Marks

- A mark is where a shot's curve starts. Each bender's radius starts at the NEC's minimum for a full-shoe
  bender, so enter your own under Crew's rules.
- Each piece is as long as it can be under the rules above. The cut list allows 1/16" for the saw.
- Marks are rounded to 1/16" and angles to 0.1°, so a pipe reaches the next box a little off its place,
  with no flag. The *limit on rounding* is 1/16" for each leg of the run. Each corner that isn't a whole
  number of tenths adds 1/8" for every 10' from there to the box, though the pipes swing together and keep
  their gaps. Saddles add 1/16" for each 100° of their bends, and only that part can put a pipe too high or
  too low. The limits below have one exception to this.

## Limits

- A shallow saddle's flag can ask for a hang of over 4', which the field refuses.
- A concentric bend of over 90° on a 5' bender can just miss the limit on rounding. The worst found was
  0.146", against 1/8".
- On a very long leg, a rounded angle can use up the 1" of clearance, and put a pipe into a duct with no
  flag. Rounding can also take from the 1/4" between one-shot neighbors, which is measured as drawn.
- Boxes can be smaller than the NEC requires, and Materials doesn't give the angle that a turned box hangs
  at.
- Two parts of a route need no room between them, and one margin serves both ends of a piece.
- A hang isn't asked for again when the largest pipe changes.
- The job's name, a run's flag and a pipe's size aren't repeated on each printed page.
- "Steer around" can give up on an obstacle that one run hits twice.
- A saddle has to keep clear even of a corner that rounds to 0°.
- Nothing is allowed for springback, stretch, the stop inside a coupling or the width of a fitting.
- The cut list may not use the fewest lengths, and the EMT figures weren't checked against the code book.
- Stet's pages are experimental, and this one has only been tried in Chromium.

## Working on the code

    stet test       # some of the tests need Chromium
    stet prove
    stet release    # writes the site to site/dist

In site/src, rules/ has plain functions and all of the claims, state/ has the vars, and views/ has the
markup and its styles. Start at `lay_out`, in [layout.stet](site/src/rules/layout.stet), which works out
what every screen draws. It rounds a `Plan` into a `Track` for each run. Each pipe takes a `Course` along
that, is marked (bending.stet) and is cut up (pieces.stet). Then misfits.stet, pinches.stet and clashes.stet
find most of the flags.

[promises.stet](site/src/rules/promises.stet) states the first eight proved rules, in the table's order
and words. The last three are claimed on `Saddle`, `Bend` and `Piece.steps`.

Tests sit beside the code that they check, and share only what's in site/src/testing. That has generated
jobs, and a plain model of where their pipes belong, which has to stay apart from the code.
[bench.tests](site/src/rules/bench.tests) and [rolling.tests](site/src/rules/rolling.tests) bend the
imaginary pipe, and [readme.tests](site/src/readme.tests) follows the first job above.

The page uses Stet's look, tabs, menus, dialog, toasts, tooltips, shortcuts, icons, uploads, sortable,
data_table, undo and gestures. It leaves three parts that might have fitted:

- **extra/zoomable's frame** pans on a drag, and here a drag usually moves something. The plan uses only
  its buttons.
- **extra/panes** would resize the plan, whose lettering is sized from a fixed layout.
- **extra/data_table** doesn't suit the bend sheets, where each piece is a card with pictures, and its
  marks have to stay in order. The tables under Materials use it.
