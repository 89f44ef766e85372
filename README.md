# Bricks Find Their Bond

Sketch a facade, pick a bond, and watch an apprentice build it. Each course is planned before it's laid: small errors are spread over its joints, and cuts go where they show least. Arches grow over timber forms, and dark bricks pick out whatever you brush on. When the wall is finished the sun sinks, and its raking light finds the cuts: gold for those that opened a new brick, and green for those that used an offcut. The unused offcuts and the waste lie in the yard.

    stet run     # serves it at http://127.0.0.1:8080, for a browser that has WebGPU
    stet prove   # proves the rules
    stet test    # runs the tests, some of them in Chromium

- **Draw** round, pointed and segmental arches, windows and bullseyes by dragging a box. Draw a new skyline freehand, or pull the corners about.
- **Brush** a pattern ahead of the work. If a change reaches what's already built, the wall is knocked down to that course and built again, and the figures go back with it.
- **Choose** among seven bonds and five facades. The Folly asks for too much, and so does a large least offset.
- **Look** closer with the wheel or a pinch, and drag the sun about. Each tool's tip gives its key, and P pauses.

Left alone, it builds one facade after another. Nothing is saved when the page is closed.

## The rules
They're kept in whole millimeters. A stretcher is 230 long, a header 110, and a joint 10, give or take 3. A *run* is an unbroken part of a course.

**Bricks and joints add up exactly** (run.stet, planner.stet).
- Proved: in every run they take turns with no gap or overlap, they add up to its length, and each joint is from 7 to 13 mm. A plan covers just the stretch that was asked for. The planner only stops when it has reached that length, so that's checked on every call.
- Only tested: that a plan is found, that the stretches match the sketch, and that every part of a course is either built or hatched in red. A scrap of a course that's under 30 mm long, as at the tip of a gable, is left out.

**Joints keep their offset, or are flagged** (wall.stet). The offset is the clear distance between two joints. The joint between a brick and an arch or a lintel isn't counted.
- Proved: each joint is at least the offset from all those in the course below, or is flagged, and only those that are too close are flagged. A flagged joint is still laid, with a red pennant in it.
- Only tested: that the wall is given the offset that was chosen, and, against a plain search on short runs, that the planner stacks a joint only if no layout of that run avoids it. It plans one course at a time, and doesn't go back to change the one below.

**No brick is laid without support** (wall.stet, head.stet).
- Proved: the middle of every brick is over the ground, a run of the course below, or the back of a lintel or of an arch that has its keystone. So are the feet of every arch and lintel. A run is refused if and only if one of its bricks wouldn't be. A course is complete before anything more is begun, and an arch keeps its form until its keystone is in.
- Only tested: where an arch's back and feet are, which is worked out from its circles, and that sound sketches are built whole. An overhang steps out by up to 45 mm a course. Nothing weighs whether the wall as a whole would topple.

**Offcuts are reused before a whole brick is cut** (stock.stet, job.stet).
- Proved: a new brick is cut only if no offcut of that color is long enough. Every millimeter that's drawn from the pallet is counted as in the wall, an offcut, scrap or dust, and nothing of 50 mm or more is scrapped.
- Only tested: that the shortest offcut that will do is chosen, that the stock's count agrees with the bricks in the wall, and the figures on the page. Waste is measured by length, so the corner that's trimmed off a shaped brick isn't counted. Headers are whole bricks laid through the wall, and the stones of arches come ready-made.

Where cuts show least is a matter of taste, which prices.stet sets out and a few examples test. Nothing about the picture is proved. Tests open the page on a software GPU and read its pixels, for the sketch, the plan, bricks, arches, forms, flags, patterns, the yard, the apprentice and the light. It hasn't been run on a real GPU.

## The code
It's all in site/src.

| Part | Start with | And then |
|-|-|-|
| The rules | job.stet, which builds a sketch one deed at a time | sketch, opening, bond, pattern, planner, prices, run, wall, head, stock |
| The site in time | world.stet | masonry, fittings, apprentice, puffs |
| The picture | picture.stet | relief (the raking light), stencil, piece, form, joinery, chalk, marks, yard, landscape |
| The page | app.stet | desk, pointer, stroke, outline, panels, keys |

The page uses Stet's look, icons, tooltips, toasts, shortcuts, undo and gestures. From extra/zoomable it takes the rules of zooming, but not the `Zoomable` view, which enlarges markup and takes drags for itself. Here the GPU has to draw afresh at each scale, and a drag is usually a stroke.
