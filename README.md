# Bricks Find Their Bond

This is a web page on which you sketch a facade, pick a bond, and watch an apprentice build it. It shows what a drawing asks of a bricklayer: which bricks have to be cut, how much is wasted, and what can't be built at all.

Each course is planned before it's laid, so that small errors are spread over its joints, and cuts go where they show least. Arches grow over timber forms, and dark bricks pick out whatever you brush on. When the wall is finished the sun sinks, and its raking light finds the cuts.

## Build a first wall
You need Stet, and a browser that has WebGPU. Run this in the project's folder, and open http://127.0.0.1:8080.

    stet run

The page opens on a chapel that's already going up. Left alone, it builds one facade after another.

1. Press the button with the lightning bolt, **Flat out**, to speed up the work.
2. Choose **Blank wall** in the Facade menu, and wait until the page says "Finished".
3. Choose **English** in the Bond menu. The wall is knocked down and built again, and now needs some cuts.
4. Choose **Chapel** in the Facade menu.
5. Turn on **Brick sizes**, which shifts the Chapel's openings to suit the bricks.

Each time that the wall is finished, the panel should give these figures.

| After step | Bricks used | Cut from new | Cut from offcuts | Waste |
|-|-|-|-|-|
| 2 | 1,020 | 0 | 0 | 0.0% |
| 3 | 1,490 | 10 | 30 | 0.1% |
| 4 | 1,068 | 148 | 68 | 2.6% |
| 5 | 1,063 | 119 | 72 | 2.3% |

To draw an arch of your own, drag a box on the wall. To see what a fault looks like, choose the Folly, which asks for too much.

## What's proved, and what's only tested
`stet prove` checks the proofs, and `stet test` runs the tests, some of them in Chromium.

These things are proved for any sketch, and after any changes to it.
- Bricks and joints add up exactly, and all the wall that's measured from the sketch is either built or recorded as left out.
- Each joint keeps its distance from those below, or is flagged.
- No brick is laid without support, and the wall balances.
- An offcut is used before a new brick is cut, and every millimeter of brick is counted once.
- A sketch that was changed on the way ends just as a fresh build of it would.
- Brick sizes, the tape, Center and Erase each keep a few promises, such as that Center moves only one opening.

[The rules](#the-rules) say exactly what each proof covers. All that they don't call proved is at most tested.
- **Measuring the drawing is only tested.** That's where each course has wall, which bricks need trimming and by how much, where a head has its feet, its back and its joints, and which openings an outline accepts. The proofs take those measures as given.
- **What the page does and shows is only tested,** from the pointer and the slider to the pennants, the hatching and the figures. The proofs are about the wall and the stocks as the program records them.
- **It isn't proved that anything gets built.** Leaving everything out would satisfy the proofs. Nor do they show that the work never panics, or that it comes to an end.
- **How well the planner chooses is only tested.** Its flags are compared with searches of every millimeter. Where cuts show least is a matter of taste, which prices.stet sets out and a few examples test.

The tests build generated walls as large as the plot, in every bond, at every offset and with dark bricks, and walls that are undercut, lean, fork or stand on thin legs. survey.tests measures those against the drawing's own edges and circles, weighs them afresh, and recounts their flags and figures from the bricks. Other tests read the picture's pixels on a software GPU. It hasn't been run on a real one.

## The rules
All lengths are whole millimeters. A stretcher is 230 long, a header 110, and a joint 10, give or take 3. A *run* is an unbroken part of a course, a *head* is an arch or a lintel, and a *slice* is what the sketch asks of one course. An opening is *inside* the wall if the outline would accept it where it is, and otherwise it's *stranded*.

### Drawing
A *stroke* is one press, drag and lift of a tool. One that's refused knocks down no brick, and leaves nothing new to undo.

- **The tools for openings** draw round, pointed and segmental arches, windows and bullseyes in the box that you drag. A box with one end below the ground makes a doorway. One that's both pressed and lifted there is refused, as not inside the wall. A new opening removes those in its way, with no message.
- **Outline** draws a new skyline freehand, and removes the openings that no longer fit, with no message. A line that begins or ends below the ground has its foot on the ground, which follows Move like any other.
- **Move** drags a corner or an opening, and does nothing until the pointer has gone 5 pixels. A corner then goes as far as the pointer has, snapping to plumb and to courses. That can strand an opening.
- **Brush** marks a pattern ahead of the work, and the dark bricks go where it went.
- **Erase** is a tap until the pointer has gone 5 pixels, and from then on a rub. Each is one step of Undo. A tap acts when the pointer lifts. It takes the opening under the press, or else a corner near it that the outline can spare, or else a dab of the pattern. The outline can't spare its feet, or the last corner between them. A rub takes only the pattern, from the press onward.
- **The menus** have seven bonds and five facades, and a slider sets the least offset. Choosing a facade keeps the offset.
- **The view** zooms with the wheel or a pinch, and the sun can be dragged about. A drag with Move or Center that has hold of nothing moves the view.
- **The keys** for the tools are in their tips. P pauses, or goes on at the pace from before the pause.

It's proved that a press with Erase changes nothing, and that a rub changes nothing but the pattern, up to and including its lift (stroke.stet). The rest is only tested.

### Changing a wall that's begun
If a change reaches what's already built, the wall is knocked down and built again, and the figures go back with it. A slice includes the shape of the next course, and the joints of heads in the next two. So a change of shape also takes down the course under it, and a change to the joints of a head the two under it.

These are proved (job.stet, history.stet).
- A change takes the wall down to the lowest slice that it alters, or to the ground if it alters the offset. It leaves the courses below as they were.
- A finished sketch has the same wall, flags, left-out parts and stocks, whatever changes it went through and whenever those were made.

It's only tested that the pieces, frames and figures on show end the same too.

### Bricks and joints add up exactly
These are proved (run.stet, planner.stet, coursing.stet, progress.stet).
- In every run, bricks and joints take turns with no gap or overlap, and add up to its length. Each joint in it is from 7 to 13 mm. No two runs or bricks of a course overlap or touch.
- Each millimeter of a slice is either built or recorded as left out, and nothing else is built. The work only stops at the top of the sketch, with every head finished or recorded as left out.
- The planner makes no piece too short. One inside a run is at least 50 mm long, and one at an end at least 100, or 30 if it's trimmed to a slope or a curve. A trimmed piece is measured along its longest edge. A run of just one piece may be shorter.

It's checked on every call that a run's plan covers just the stretch that was asked for. The rest is only tested.
- A plan is found if there is one. Nothing is left out where it has 110 mm of solid bed, unless it would tip the wall.
- Any openings that a plain wall accepts get built, however close they are, with Brick sizes on or off.
- What's left out is hatched in red, with all of a missing head. Hatched parts that touch count as one unsupported spot.

### Joints keep their offset, or are flagged
The *offset* is the clear distance between two joints. A gap of up to 13 mm between two runs, as at the foot of a notch, counts as a joint. A wider one is an opening, and isn't flagged even if it's right over a joint. The upright joint at the end of a lintel counts too, and so does the one at the foot of a round or a pointed arch. The joints that slope or curve round an arch don't.

It's proved that each joint is at least the sketch's offset from all those in the course below, or is flagged, and that only those that are too close are flagged (wall.stet). A flagged joint is still laid. A large offset may ask for too much, but a flag doesn't prove that the spot couldn't be built some other way.

The rest is only tested (planner.stet, outlook.stet, headroom.stet).
- The bricks follow the chosen bond, which is tested on just a few examples. Where the bond would break the offset it gives way, and the page doesn't say so. At an offset of 55, Header bond is laid mostly in stretchers.
- A run of up to 1,700 mm gets as few flags as any layout of it could, on the course that's already below it. A layout has to keep to the sizes above, and have the middle of each brick carried.
- A course leaves the next one's *slim runs* a layout with no flag, wherever that costs no flag of its own. Those are runs of up to 350 mm with square ends. If two compete for room, only one gets it. Each run sees to the places that are over it, and supposes that the rest of its course will be built.
- Where it still has a choice, a course keeps clear of the joints that a head will have in the next.
- A course also leaves the next one *headroom*, which is room to clear the joints of the heads above that, for 460 mm on each side. It does so wherever that costs no flag of its own, on a slim run, or on a head's joint in the very next course. The next course may still give that room up to a slim run.

### No brick is laid without support
These are proved (wall.stet, head.stet).
- The middle of every brick is over the ground, a full-height part of the course below, a lintel, or an arch that has its keystone. So are the feet of every head. No brick has its underside trimmed away at its middle. Only the middle has to be carried, and it may be over a joint.
- The wall refuses a planned run if and only if one of its bricks would break that rule, or it would tip the wall.
- A course is complete before anything more is begun, and an arch keeps its form until its keystone is in.

The rest is only tested.
- A course is measured 10 mm inside its top and its bottom, and an overhang steps out by up to 45 mm a course.
- A lintel needs wall under its two ends, and an arch also needs a sill to prop its form on.
- A bullseye of any size has its feet 50 mm outside its ring, so the slimmest pier between two openings will carry it.

### The wall balances
At the ground and at every bed joint, each connected part of the brickwork above has its center of weight between the outermost points on which it rests. A run weighs its length. A course's runs are taken from left to right, and one that would tip a part is left out and hatched.

A head weighs nothing, and ties together what's under its two bearings and what's laid on its back. It belongs to the course at which it's begun, and for the bed joints above that, its back is something to rest on. Mortar holds nothing sideways, so two runs of a course are only connected through what's over or under them.

It's proved that the wall balances in that sense after every course, with each of its runs and heads counted once (balance.stet, wall.stet). It's also proved that a run is only left out for tipping if the wall wouldn't balance with it, before the runs to its right are added, and that a head never is. It's only tested where one run or head lies on another, and that no more is hatched than the run that would tip.

### Offcuts are reused before a whole brick is cut
A header is a whole brick laid through the wall, so it needs no cut, takes no offcut, and counts as 230 mm. The stones of arches come ready-made.

These are proved (stock.stet, progress.stet).
- A new brick is cut only if no offcut of that color is long enough. Otherwise the shortest that will do is used, and the others stay on the bench.
- Every millimeter that's drawn from the pallet is counted once: as in the wall, an offcut, scrap, a trimming or dust. No leftover of 50 mm or more is scrapped. A trimming, of whatever size, never goes on the bench.
- For each color, the length that's counted as in the wall and the number of cuts agree with the bricks that have been laid, less their trimmings.

The rest is only tested.
- The figure for waste is the scraps, trimmings and dust, as a share of all that's drawn, to the nearest tenth of a percent. A brick's trimming is its length times the share of its front that's trimmed away, measured along seven lines, 10 mm apart.
- In the raking light, a cut has a gold rim if it opened a new brick and a green one if it used an offcut, round a middle that stays dark or red. The unused offcuts and the waste lie in the yard.

### Brick sizes
There's a mark every 120 mm, both ways from the left foot. The *faces* are the two feet, the outline's plumb edges, and the sides of every opening but a bullseye. A face with brickwork to its right is *true* on a mark, and one with brickwork to its left is true 10 mm left of a mark. So piers are 230, 350, 470 mm and so on, and openings 370, 490, 610. A plumb edge with brickwork on neither side is true anywhere. One with brickwork on both, as where the outline crosses itself, can't be true.

Turning the switch on *sets the sketch out*, which makes every face true. Turning it off moves nothing, and a facade keeps its name. Either is one step of Undo.
- A sketch that's already true stays as it is, even if an opening is stranded.
- Otherwise, a foot or a plumb edge goes to the nearest true place on the plot. A tie goes toward the middle of the footing, or else left. Other corners and bullseyes stay.
- Then the other openings are taken in the order of their left sides. Each gets the true sides that move least in total, each by under 120 mm, among those that the page would accept beside the bullseyes and the openings already done. Ties go to the narrower, and then left.
- If one of those openings can't be fitted, a bullseye would become stranded, two faces that share a level would pass each other, or a face would still be untrue, then nothing changes, and the page says that there isn't room.

While the switch is on, the marks stay put, and each stroke is made true as it's drawn, or is refused.
- A new opening gets the nearest true sides that make it 370 to 2,530 mm wide.
- A moved opening keeps its width and goes to the nearest true place, or left at a tie.
- A bullseye doesn't keep to the marks, and a moved corner can still strand an opening.
- A chosen facade is set out from its own left foot.

These are proved (drawing.stet, sizes.stet).
- With the switch on, the sides of openings are true, even after Undo and Redo. The outline's faces are too, since they're checked on every call and an untrue outline is refused.
- Setting out keeps every corner and opening, in order, and moves no corner or side by as much as 120 mm. Levels, bullseyes, the left foot, the bond and the pattern stay. A sketch that's already true doesn't move, and turning the switch off moves nothing.

The rest is only tested, including which side of a plumb edge has brickwork, and that a sketch is only refused if there's no room.

### The tape
The tape lies across the wall with a tool for openings, Outline, Move or Center, whether Brick sizes is on or off. It gives each length of wall and each gap along the middle of one course, and a head and its joints count as gap. Lengths that aren't brick sizes are amber. The panel has the same figures, and counts courses from 1.

The tape starts at course 16. It then measures the course under the pointer, or the nearest one if that's over or under the wall. While an opening is being drawn or moved, it measures that opening's lowest course.

It's proved that its walls and gaps take turns, from a wall to a wall, and that each begins where the last one ends (tape.stet). The rest is only tested, including its lengths.

### Center
Tap an opening with Center, and it slides sideways just far enough to make the two lengths of wall beside it equal, to within 1 mm. Those lengths are the tape's, along the opening's lowest course, or for a bullseye the course that begins at its center. After the tap, the tape lies along that course until the pointer moves.
- A tap takes the opening under the press, and acts when the pointer lifts. Dragging does nothing more.
- Centering is one step of Undo. A tap that moves nothing knocks down no brick, and leaves nothing new to undo.
- While Brick sizes is on, the opening goes to the true place that's nearest the middle, and a tie goes to the shorter slide. So the two lengths may differ by up to 120 mm, and the windows of the set-out Chapel stay between their 830 and 950. A bullseye is still centered to within 1 mm.
- An opening that's stranded across a notch may slide clear of it, and then goes on to the middle of the stretch of wall that it has come to.
- If Move would refuse the centered place, nothing changes and the page gives Move's reason, even if the opening is there already. But where the opening is inside the wall and only its new place isn't, the page says "Centered, it wouldn't be inside the wall." If one side has no wall against it, the page says that the opening isn't inside the wall.

These are proved (centering.stet).
- The opening keeps its kind, width and levels, and the rest of the sketch stays as it was. Centering it a second time never moves it. With Brick sizes on, every face stays true.
- Center only says that an opening isn't inside the wall if it's stranded, and only blames the centered place if it isn't.

It's checked on every call that the two lengths that it measures end within 1 mm of each other, or 120 mm if the opening keeps to brick sizes. The rest is only tested, against nudging the opening along by the tape on generated sketches. Refusing every tap would satisfy the proofs.

### Doors
A *doorway* is any opening on the ground but a bullseye. A wall's only doorway gets a door if it's up to 1,210 mm wide. Where a sketch has several, each gets one if it's up to 1,080, and a stranded doorway counts among them. The rest are open archways. A doorway that stays standing gains or loses its door as others come and go. All of this is only tested (doors.stet).

## Limits
- **A wall takes 12 openings.** A thirteenth is refused, unless it replaces one that's in its way.
- **A pier of 240 mm is flagged in every course above the first,** since a square end of under 100 mm would work loose, though 170 + 10 + 60 would clear 110 + 10 + 120. The Folly's slim pier is such a case.
- **The thinnest parts get no special care.** A scrap of a course that's under 30 mm long is neither built nor hatched, whether it's the tip of a gable or a tall spike. Under a very shallow slope, a brick may be trimmed to a few millimeters high. At the tip of a narrow notch, two runs may stand only 1 mm apart. A thin, nearly level spike may be only partly hatched.
- **The planner looks one course ahead at slim runs, and two at the joints of heads.** So a wider run, a sloping one or the joint beside a lintel can still get a flag that other courses below would have saved. At an offset of 60 or so, where flags come back course after course, making room for a head can cost more of them higher up.
- **A wall that balances here might not stand in real brick.** The balance doesn't weigh an arch's thrust, a form, a door, a window or a course that's only partly laid, and it takes nothing off a run for its trimmed corners.
- **An arch may rise above the roof.**
- **An outline that ends within 350 mm across of where it began is ignored.**
- **A line that runs along the ground before it rises keeps a handle at its far end,** if it runs for 120 mm or more, on the ground or under it. Dragging that handle only shifts the bond.
- **The offset and its figure change when the slider is let go.**
- **Undo keeps 100 steps.**
- **Nothing is saved.** A reload loses the drawing, with no warning.
- **Drawing needs a pointer.** Keys choose the tools, the facade, the bond and the offset. None draws, brushes, moves, centers, erases, zooms, moves the tape or holds the sun.

## The code
It's all in site/src.

| Part | Start with | And then |
|-|-|-|
| The sketch | sketch.stet, which says what a drawing asks of each course | opening, outline, pattern, bond, brick, span, facades |
| The work | job.stet, which builds a sketch one deed at a time | progress, wall, run, head, balance, stock, tally, and history, which is only a proof |
| The planning | coursing.stet, which plans a course | planner, prices, outlook, headroom |
| The site in time | world.stet | masonry, stones, fittings, doors, apprentice, puffs |
| The picture | picture.stet | renderer, relief (the raking light), light, lens, stencil, shapes, piece, form, joinery, chalk, marks, hatching, scaffold, yard, landscape |
| The tools | stroke.stet, which hands each stroke to its tool's file in strokes/ | tools, drawing, sizes, centering, tape |
| The page | app.stet | desk, pointer, keys, panels, dimensions |

A file's tests are beside it, in a .tests file of the same name. They share helpers.tests, the generated sketches of samples.tests, and for the page, tabs.tests. survey.tests and faces.tests are slow models, which are kept apart from the code that they check.

The page uses Stet's look, icons, tooltips, toasts, shortcuts, undo and gestures. From extra/zoomable it takes the rules of zooming, but not the `Zoomable` view, which enlarges markup and takes drags for itself. Here the GPU has to draw afresh at each scale, and a drag is usually a stroke. The tape's line is markup over the picture, so that its figures are one size at any zoom.
