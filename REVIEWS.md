# Reviews

## 2027-01-09, at cece5cb
A corner is (x in mm, level). Unless a case says otherwise, it starts from the Blank wall on a fresh page.

### Bugs
**1. A large bullseye that's near another arch or lintel is left out as unsupported, on a plain wall that accepted it.**
- **Input.** With Bullseye, box one from 2000 to 2800 and another from 3360 to 4160, both from level 15 to 25. The page accepts both, and at level 20 the tape shows 82 mm of wall between their rings. Finish the wall.
- **Right answer.** Both are built, and the page says "Finished". Each ring has solid brickwork under it and against both sides. README.md says that sound sketches are built whole, and job.tests that "any openings that a plain wall accepts get built". If they're too close, the page should say so when the second is drawn.
- **What it did.** "Finished, as far as it can be", with 2 unsupported spots. Neither ring is built, and each is hatched in red with a wedge of the wall above it. With the second moved 30 mm to the right, both are built. So are two bullseyes of 780 mm that are as close as the page allows.
- **Brick sizes can do this to a sound wall.** Box the first bullseye alone, and a window from 3270 to 3870 and level 8 to 19. That's "Finished". Turn Brick sizes on: the window's left side goes to 3235, and the wall ends with 1 unsupported spot.
- **How widely.** I saw it with bullseyes of 800 mm and more, beside a bullseye, a round or a pointed arch or a lintel, over the first 40 to 50 mm of the distances that the page accepts. Of 12,000 plain walls whose openings were pushed as close as they'd go, 97 had something left out. With the large bullseyes taken away, none of 9,000 did.

### For the owner to decide
These may be deliberate, but could mislead or cost a user.
- **A large offset drops the chosen bond without saying so.** In Header bond at an offset of 50, the wall has 1,920 headers and 20 stretchers. At 55 it has 87 and 937, and the menu still says "Header". Its 23 flags are all in the second course, and nothing marks the courses above. In Stretcher bond the same wall has no flag.
- **A click in the yard knocks the wall down.** On the finished Chapel, with the tool that the page opens with, click the saw (2,850 mm across, 450 below the ground). A doorway of 620 mm takes the place of the Chapel's own, and every brick falls. Any new opening removes those in its way with no message. Undo brings them back.
- **Outline removes openings with no message, where Move only strands them.** Draw a flat skyline at level 15 over the Chapel, and then one at level 45. All its openings are gone, and only Undo brings them back. README.md doesn't say so.
- **An outline that's drawn all the way round is ignored,** with no message. Draw (1000,0) (1000,30) (5000,30) (5000,0) and back to (1000,0).
- **An opening may stand out above the roof.** A round arch boxed from 1000 to 2600 and level 30 to 49 is accepted, and is built and glazed with nearly all its ring in the sky. Only its sides have to be inside the wall.
- **"Finished" doesn't mean that it would stand,** as README.md's account of the balance warns. Outline (1750,0) (1750,33) (4970,33) (4970,0), with a segmental doorway boxed from 2080 to 4640 and up to level 36, puts a flat arch of 2,560 mm on two free piers of 330, with no mark. Outline (3345,0) (1300,52) (5420,52) (3375,0) stands 466 bricks on a foot of 30 mm, also with none.
- **Center tells the Merchant's upper left window that it "isn't inside the wall",** though it plainly is. That's Move's reason for the new place, as the ticket asks.

The limits that were settled earlier still hold where I tried them: a run of 240 mm between two lintels is flagged in every bond, and a spike of 25 mm and 40 courses vanishes from a wall that says "Finished".

### What else I tried, and found sound
- 10,500 sketches made by up to 60 random strokes, with Center, Erase and the Brick sizes switch among them. None panicked or moved the marks, and the 2,500 that I put through survey.tests passed it.
- 9,000 skylines with no overhang, in every bond, with and without openings. All were built whole.
- Rows of up to twelve openings on the whole plot, at offsets from 30 to 100. The worst took about six times the Chapel's work.
- In Chromium, on the software GPU: changes, Undo and Redo part way through a build, which ended with the same figures as a fresh build outside the browser; replacing a drawing with a facade and getting it back; lifting the pointer over a panel; dragging the slider; keys after Undo is disabled; and a pinch in the middle of an Erase on a phone.

Nothing was tried on a real GPU.

## 2027-01-09, a second review, at 2cb8fc1
The code is the same as above, so the bullseye bug is still open. This review looked mostly at the page, its input and its picture. Cases start as above, in a window of 1120 by 540 unless they say otherwise.

### Bugs
**1. If a skyline is begun just below the ground, dragging its left foot knocks the wall down and doesn't move it.** It's a small one, and nothing is lost.
- **Input.** With Outline, draw from 1000 mm across and 100 mm below the ground, up to (1000,30), across to (5000,30) and down to where it's 100 mm below the ground again. Finish the wall, which has 525 bricks. With Move, drag its left foot from 1000 to 1600.
- **Right answer.** The wall's left side slopes from (1600,0) to (1000,30), and the tape reads 3,410 at level 0. README.md says that a corner goes as far as the pointer has, and that's what happens if the same line is begun on the ground.
- **What it did.** Every brick fell, and the wall was built again in its old shape, with 525 bricks. The tape still reads 4,000. A second drag from the same place does move it.
- **How widely.** It happens from 80 mm below the ground, which is 8 pixels here, and not at 70. A wobbly freehand line does it too. The right foot follows the first drag.

### For the owner to decide
- **Rubbing out a pattern near a corner erases the corner, and rubs out nothing.** On a phone of 390 by 700, rub along the Chapel's dark band from about 1000 mm across: a corner of the gable goes, and the band stays. A finger reaches about 470 mm there. With a mouse, a rub that begins at (450,39) makes the Blank wall a triangle. Undo brings the corner back.
- **Brick sizes can add a false "unbuildable" flag to a clean wall.** In Header bond, box a round arch from 4960 to 5980 and level 22 to 38. That's "Finished". Turn Brick sizes on, and a joint beside the arch's right foot is flagged, though the other six bonds build the same sketch with no flag. This is README.md's limit on sloping runs. It came up in 3 of 600 ordinary walls, all in Header bond.
- **With Brick sizes on, Center can leave 830 and 950 and say nothing.** Tap the left window of the set-out Chapel. README.md settles this, but the ticket asks for 1 mm, and on the page the tool just seems not to work.
- **Undo keeps only 100 steps, and nothing says so.** Draw a window, choose the Arcade, and dab with the brush 100 times. Undo then stops at the Arcade, and the drawing with the window is gone. A reload loses it too, as README.md says.
- **"Least offset" shows the old figure until the slider is let go.** Held at 80, it still says 30 mm. So the only way to learn the figure is to let go, which knocks the wall down.

### What else I tried, and found sound
- The built page in Chromium, against the same rules outside the browser: 90 sessions of up to 22 random strokes, choices, Undos and Redos, made while the wall was going up. All ended with the same figures, and none logged an error.
- The page in real time, with no GPU: zigzags and scribbles of 46 points, and twelve windows at offsets up to 100. No frame took more than about 0.1 s.
- Pictures on the software GPU: the narrowest and the widest arches, the widest bullseye, forms, low doors, stranded openings, 23 spires with their heap, and a phone held both ways.
- 200 gables in random bonds, with no flag or hatching, and 600 walls with openings, none of which had more left out once it was set out.
- A whole round of the tour, Caps Lock, Escape or a change of tool in the middle of a stroke, a second mouse button, and drawing with the page's text selected.

Nothing was tried on a real GPU.
