# Bricks Find Their Bond

Sketch a facade, pick a bond, and watch an apprentice build it. Each course is planned before it's laid: small errors are spread over its joints, and cuts go where they show least. Arches grow over timber forms, and dark bricks pick out whatever you brush on. When the wall is finished the sun sinks, and its raking light finds the cuts: a gold rim for those that opened a new brick, and a green one for those that used an offcut, round a middle that stays dark or red. The unused offcuts and the waste lie in the yard.

    stet run     # serves it at http://127.0.0.1:8080, for a browser that has WebGPU
    stet prove   # proves the rules
    stet test    # runs the tests, some of them in Chromium

- **Draw** round, pointed and segmental arches, windows and bullseyes by dragging a box. A box with one end below the ground makes a doorway, and a stroke that's both pressed and lifted there is refused, as not inside the wall. Draw a new skyline freehand, or pull the corners about. Move does nothing until the pointer has gone 5 pixels, and then a corner goes as far as the pointer has, snapping to plumb and to courses. A line that begins or ends below the ground has its foot on the ground, which follows Move like any other.
- **Measure** with the tape, **Center** an opening with a tap, and turn on **Brick sizes** to set the wall out so that its piers and openings take whole and half bricks.
- **Brush** a pattern ahead of the work. If a change reaches what's already built, the wall is knocked down to that course and built again, and the figures go back with it. A change of shape takes down the course under it too, and a change to the joints of a head the two under it, since those were planned with it in view.
- **Erase** with a rub or a tap, each one step of Undo. Once the pointer has gone 5 pixels it's a rub, which takes only the pattern, from the press onward. A tap acts when the pointer lifts. It takes the opening under the press, or else a corner near it that the outline can spare, or else a dab of the pattern.
- **Choose** among seven bonds and five facades. The Folly asks for too much, and so does a large least offset.
- **Look** closer with the wheel or a pinch, and drag the sun about. Each tool's tip gives its key, and P pauses, or goes on at the pace from before the pause.

A stroke that's refused knocks down no brick, and leaves nothing new to undo.

Left alone, it builds one facade after another.

## Brick sizes
There's a mark every 120 mm, both ways from the left foot. The *faces* are the two feet, the outline's plumb edges, and the sides of every opening but a bullseye. A face with brickwork to its right is *true* on a mark, and one with brickwork to its left is true 10 mm left of a mark. So piers are 230, 350, 470 mm and so on, and openings 370, 490, 610.

**Turning the switch on** makes every face true, and turning it off moves nothing. Either is one step of Undo.
- A foot or a plumb edge goes to the nearest true place on the plot. A tie goes toward the middle of the footing, or else left. Other corners, bullseyes, all levels and the pattern stay.
- Then the openings are taken from left to right. Each gets the true sides that move least in total, each by under 120 mm, among those that the page would accept beside the bullseyes and the openings already done. Ties go to the narrower, and then left.
- If an opening can't be fitted, two faces would pass each other, or a face would still be untrue, nothing changes, and the page says that there isn't room.

**While it's on,** the marks stay put, and each stroke is made true as it's drawn, or is refused. A new opening gets the nearest true sides that make it 370 to 2,530 mm wide, and a moved one keeps its width. Moving a corner can still strand an opening. A chosen facade is set out from its own left foot.

**The tape** lies across the wall with an opening tool, Outline, Move or Center, whether the switch is on or off. It gives each length of wall and each gap along the middle of one course, and a head and its joints count as gap. That course is the one under the pointer, or the lowest of an opening that's being drawn or moved. Lengths that aren't brick sizes are amber, and the panel has the same figures.

These cases were left open, and are settled so for now:
- A sketch that's already true takes the switch as it is, even if an opening is stranded. Any other with a stranded opening is refused, unless that's a bullseye or can be fitted. So is one whose bullseye would be stranded by the edge that moves beside it.
- Two faces only pass each other if they share a level. Openings are taken in the order of their left sides. A moved opening that's halfway between two true places goes left.
- A plumb edge with brickwork on both sides, as where the outline crosses itself, can't be true. One with brickwork on neither is true anywhere.
- A facade that's been set out keeps its name when the switch goes off.
- Over the wall or under it, the tape measures the nearest course. It starts at course 16, and the panel counts courses from 1.

## Centering
Tap an opening with **Center** (C), and it slides sideways just far enough to make the two lengths of wall beside it equal, to within 1 mm. Its width and levels never change, nothing else moves, and centering it a second time changes nothing.
- Those lengths are the tape's, along the opening's lowest course, or for a bullseye the course that begins at its center. After a tap on an opening the tape lies along that course, until the pointer moves.
- A tap takes the opening under the press, and acts when the pointer lifts. Dragging does nothing more.
- If Move would refuse the new place, nothing changes, and the page gives Move's reason. But where the opening is inside the wall and only its new place isn't, the page says "Centered, it wouldn't be inside the wall." *Inside* means that the outline would accept it where it is. If one side has no wall against it, the page says that the opening isn't inside the wall.
- Centering is one step of Undo. A tap that moves nothing knocks down no brick, and leaves nothing new to undo.

The owner has settled these cases:
- **While Brick sizes is on, every face stays true, so the two lengths may differ by up to 120 mm.** The opening goes to the true place that's nearest the middle, and a tie goes to the shorter slide. So the windows of the set-out Chapel stay between their 830 and 950. A bullseye has no faces, and is still centered to within 1 mm.
- An opening that was stranded across a notch may slide clear of it. It then goes on to the middle of the stretch of wall that it has come to, or else a second tap would move it again.
- An opening that's already in the middle, in a place that Move would refuse, gets Move's reason.
- A drag that begins on no opening moves the view, as it does with Move.

## Doors
A *doorway* is any opening on the ground but a bullseye. A wall's only doorway gets a door if it's up to 1,210 mm wide. Where a sketch has several, each gets one if it's up to 1,080, and a stranded doorway counts among them. The rest are open archways.

## Limits
- **A square end is at least 100 mm,** since a shorter one would work loose. So a pier of 240 mm is flagged in every course above the first, though 170 + 10 + 60 would clear 110 + 10 + 120. The Folly's slim pier is such a case.
- **The widest gap that's a joint is 13 mm.** A wider one is an opening, and isn't flagged even if it's right over a joint.
- **The thinnest parts get no special care.** A spike that's under 30 mm wide is left out with no mark, however tall it is. Under a very shallow slope, a brick may be trimmed to a few millimeters high.
- **At the tip of a narrow notch, two runs may stand only 1 mm apart.** A thin, nearly level spike may be only partly hatched.
- **An arch may rise above the roof.**
- **A new opening removes those in its way, and a new outline those that no longer fit,** with no message.
- **An outline that ends within 350 mm across of where it began is ignored.**
- **The offset and its figure change when the slider is let go.**
- **Undo keeps 100 steps.**
- **Nothing is saved.** A reload loses the drawing, with no warning.
- **Drawing needs a pointer.** Keys choose the tools, the facade, the bond and the offset. None draws, brushes, moves, centers, erases, zooms, moves the tape or holds the sun.
- **The planner looks one course ahead at slim runs, and two at the joints of heads.** So a wider run, a sloping one or the joint beside a lintel can still get a flag that other courses below would have saved. At an offset of 60 or so, where flags come back course after course, making room for a head can cost more of them higher up.

## The rules
They're kept in whole millimeters. A stretcher is 230 long, a header 110, and a joint 10, give or take 3. A *run* is an unbroken part of a course, a *head* is an arch or a lintel, and a *slice* is what the sketch asks of one course.

The proofs hold for any sketch, and after any changes to it. They share these gaps:
- **Measuring the drawing is only tested.** That's where each course has wall, taken 10 mm inside its top and bottom, which bricks need trimming and by how much, and where a head has its feet, its back and its joints. The proofs about the wall take those measures as given.
- **What the page does and shows is only tested,** from the pointer and the slider to the pennants, the hatching and the figures. So is that a refused stroke changes nothing. The proofs are about the wall and the stocks as the program records them.
- **It isn't proved that anything gets built.** Leaving everything out would satisfy the proofs. Nor do they show that the work never panics, or that it comes to an end.

The tests use generated walls as large as the plot, in every bond, at every offset and with dark bricks, and walls that are undercut or stand on thin legs. survey.tests measures those against the drawing's own edges and circles, and recounts their flags and figures from the bricks.

**Bricks and joints add up exactly** (run.stet, planner.stet, progress.stet).
- Proved: in every run they take turns with no gap or overlap, they add up to its length, and each joint in it is from 7 to 13 mm. No two runs or bricks of a course overlap or touch.
- Proved: each millimeter of a slice is either built or recorded as left out, and nothing else is built. The work only stops at the top of the sketch, with every head finished or recorded as left out.
- Proved: the planner makes no piece too short. One inside a run is at least 50 mm long, and one at an end at least 100, or 30 if it's trimmed to a slope or a curve. A trimmed piece is measured along its longest edge. A run of just one piece may be shorter.
- Checked on every call: a run's plan covers just the stretch that was asked for.
- Only tested: that a plan is found if there is one, and that nothing is left out where it has 110 mm of solid bed, unless it would tip the wall. So is that any openings that a plain wall accepts get built, however close they are, with Brick sizes on or off.
- What's left out is hatched in red, with all of a missing head, and hatched parts that touch count as one unsupported spot. A scrap of a course that's under 30 mm long, as at the tip of a gable, is neither built nor hatched.

**Joints keep their offset, or are flagged** (wall.stet, planner.stet, outlook.stet, headroom.stet). The offset is the clear distance between two joints. A gap of up to 13 mm between two runs, as at the foot of a notch, counts as a joint. So does the upright joint at the end of a lintel, or at the foot of a round or a pointed arch. The joints that slope or curve round an arch don't.
- Proved: each joint is at least the sketch's offset from all those in the course below, or is flagged, and only those that are too close are flagged. A flagged joint is still laid.
- Only tested, on a few examples: that the bricks follow the chosen bond. Where the bond would break the offset it gives way, and the page doesn't say so. At an offset of 55, Header bond is laid mostly in stretchers.

A flag doesn't prove that the spot couldn't be built some other way. How well the planner avoids flags is only tested, against searches of every millimeter:
- A run of up to 1,700 mm gets as few flags as any layout of it could, on the course that's already below it. A layout has to keep to the sizes above, and have the middle of each brick carried.
- A course leaves the next one's *slim runs* a layout with no flag, wherever that costs no flag of its own. Those are runs of up to 350 mm with square ends. If two compete for room, only one gets it. Each run sees to the places that are over it, and supposes that the rest of its course will be built.
- Where it still has a choice, a course keeps clear of the joints that a head will have in the next.
- A course also leaves the next one room to clear the joints of the heads above that, for 460 mm on each side. It does so wherever that costs no flag of its own, on a slim run, or on a head's joint in the very next course. The next course may still give that room up to a slim run.

**No brick is laid without support** (wall.stet, head.stet).
- Proved: the middle of every brick is over the ground, a full-height part of the course below, a lintel, or an arch that has its keystone. So are the feet of every head. No brick has its underside trimmed away at its middle. Only the middle has to be carried, and it may be over a joint.
- Proved: the wall refuses a planned run if and only if one of its bricks would break that rule, or it would tip the wall.
- Proved: a course is complete before anything more is begun, and an arch keeps its form until its keystone is in.
- Only tested: an overhang steps out by up to 45 mm a course. A lintel needs wall under its two ends, and an arch also needs a sill to prop its form on. A bullseye of any size has its feet 50 mm outside its ring, so the slimmest pier between two openings will carry it.

**The wall balances** (balance.stet, wall.stet). At the ground and at every bed joint, each connected part of the brickwork above has its center of weight between the outermost points on which it rests. A run weighs its length. A course's runs are taken from left to right, and one that would tip a part is left out and hatched.

*A lintel or an arch weighs nothing, and ties together what's under its two bearings and what's laid on its back.* It belongs to the course at which it's begun. For the bed joints above that, its back is something to rest on. The balance doesn't weigh an arch's thrust, a form, a door or a window, or a course that's only partly laid, and it takes nothing off a run for its trimmed corners. Mortar holds nothing sideways, so two runs of a course are only connected through what's over or under them. So a wall that balances here might not stand in real brick.
- Proved: the wall balances in that sense after every course, with each of its runs and heads counted once. A run is only left out for tipping if the wall wouldn't balance with it, before the runs to its right are added. A head never is.
- Only tested: where one run or head lies on another, and that no more is hatched than the run that would tip. The survey finds the connected parts and weighs them afresh, on walls that lean, spread and fork too.

**Offcuts are reused before a whole brick is cut** (stock.stet, progress.stet). A header is a whole brick laid through the wall, so it needs no cut, takes no offcut, and counts as 230 mm. The stones of arches come ready-made.
- Proved: a new brick is cut only if no offcut of that color is long enough. Otherwise the shortest that will do is used, and the others stay on the bench.
- Proved: every millimeter that's drawn from the pallet is counted once: as in the wall, an offcut, scrap, a trimming or dust. No leftover of 50 mm or more is scrapped. A trimming, of whatever size, never goes on the bench.
- Proved: for each color, the length that's counted as in the wall and the number of cuts agree with the bricks that have been laid, less their trimmings.
- Only tested: the figure for waste. It's the scraps, trimmings and dust, as a share of all that's drawn, to the nearest tenth of a percent. A brick's trimming is its length times the share of its face that's trimmed away, measured along seven lines, 10 mm apart.
- Only tested: that the dark bricks are where the brush went.

**A changed sketch ends as a fresh build would** (job.stet, history.stet).
- Proved: a finished sketch has the same wall, flags, left-out parts and stocks, whatever changes it went through and whenever those were made.
- Proved: a change takes the wall down to the lowest slice that it alters, or to the ground if it alters the offset, and leaves the courses below as they were. A slice includes the shape of the next course, and the joints of heads in the next two.
- Only tested: that the pieces, frames and figures on show end the same too.

**While Brick sizes is on, every face is true** (drawing.stet, sizes.stet).
- Proved: with the switch on, the sides of openings are true, even after Undo and Redo. The outline's faces are too, since they're checked on every call and an untrue outline is refused. Which side of a plumb edge has brickwork is only tested.
- Proved: setting out keeps every corner and opening, in order, and moves no corner or side by as much as 120 mm. Levels, bullseyes, the left foot, the bond and the pattern stay. A sketch that's already true doesn't move, and turning the switch off moves nothing.
- Only tested: that faces go to the nearest true places, how ties are settled, that other corners stay, that openings end inside the wall and clear of each other, and that a sketch is only refused if there's no room. So is what each stroke does: that it's true while it's drawn, that the marks stay put, and that a moved opening keeps its width.

**The tape** (tape.stet).
- Proved: its walls and gaps take turns, from a wall to a wall, and each begins where the last one ends.
- Only tested: that its lengths are right, which are amber, and which course is measured.

**Centering moves one opening sideways, and only once** (centering.stet).
- Proved: the opening keeps its kind, width and levels, and the rest of the sketch stays as it was. Centering it a second time never moves it. With Brick sizes on, every face stays true.
- Proved: it only says that an opening isn't inside the wall if the outline wouldn't accept it where it is, and only blames the centered place if the outline would. What an outline accepts is only tested.
- Checked on every call: the two lengths that it measures end within 1 mm of each other, or 120 mm if the opening keeps to brick sizes.
- Only tested, against nudging the opening along by the tape on generated sketches: that those lengths are the tape's, that it goes no further than it has to, and when it's refused and for which reason. Refusing every tap would satisfy the proofs.

**A rub never changes the outline or an opening** (stroke.stet).
- Proved: a press with Erase changes nothing, and once it has moved, the stroke changes nothing but the pattern, up to and including its lift.
- Only tested: the 5 pixels that tell a rub from a tap, which part of the pattern goes, and what a tap takes.

**Doors** (doors.stet).
- Only tested: which doorways get one, and that one which stays standing gains or loses its door as others come and go.

Where cuts show least is a matter of taste, which prices.stet sets out and a few examples test. Nothing about the picture is proved. Tests open the page on a software GPU and read its pixels, for the sketch, the plan, bricks, arches, forms, doors, flags, patterns, the yard, the apprentice and the light. It hasn't been run on a real GPU.

## The code
It's all in site/src.

| Part | Start with | And then |
|-|-|-|
| The rules | job.stet, which builds a sketch one deed at a time | progress, sketch, opening, bond, pattern, coursing, planner, prices, outlook, headroom, run, wall, balance, head, stock, and history, which is only a proof |
| The site in time | world.stet | masonry, fittings, doors, apprentice, puffs |
| The picture | picture.stet | relief (the raking light), stencil, piece, form, joinery, chalk, marks, hatching, yard, landscape |
| The page | app.stet | desk, drawing, sizes, tape, centering, dimensions, pointer, stroke and a file for each tool in strokes/, outline, panels, keys |

The page uses Stet's look, icons, tooltips, toasts, shortcuts, undo and gestures. From extra/zoomable it takes the rules of zooming, but not the `Zoomable` view, which enlarges markup and takes drags for itself. Here the GPU has to draw afresh at each scale, and a drag is usually a stroke. The tape's line is markup over the picture, so that its figures are one size at any zoom.
