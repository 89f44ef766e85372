# Reviews

## 2027-01-09, at cece5cb
A corner is (x in mm, level). Unless a case says otherwise, it starts from the Blank wall on a fresh page.

### Bugs
**1. A large bullseye that's near another arch or lintel is left out as unsupported, on a plain wall that accepted it.**
- **Input.** With Bullseye, box one from 2000 to 2800 and another from 3360 to 4160, both from level 15 to 25. The page accepts both, and at level 20 the tape shows 82 mm of wall between their rings. Finish the wall.
- **Right answer.** Both are built, and the page says "Finished". Each ring has solid brickwork under it and against both sides. README.md says that sound sketches are built whole, and job.tests that "any openings that a plain wall accepts get built". If they're too close, the page should say so when the second is drawn.
- **What it did.** "Finished, as far as it can be", with 2 unsupported spots. Neither ring is built, and each is hatched in red with a wedge of the wall above it. With the second moved 30 mm to the right, both are built. So are two bullseyes of 780 mm that are as close as the page allows.
- **Brick sizes can do this to a sound wall.** Box the first bullseye alone, and a window from 3270 to 3870 and level 8 to 19. That's "Finished". Turn Brick sizes on: the window's left side goes to 3235, and the wall ends with 1 unsupported spot.
- **How widely.** I saw it with bullseyes of 800 mm and more, beside a bullseye, a round or a pointed arch or a lintel, over the first 40 to 50 mm of the distances that the page accepts. Of 12,000 plain walls whose openings were pushed as close as they'd go, 97 had something left out. With the large bullseyes taken away, none of 9,000 did.

### For the owner to decide
These may be deliberate, but could mislead or cost a user.
- **A large offset drops the chosen bond without saying so.** In Header bond at an offset of 50, the wall has 1,920 headers and 20 stretchers. At 55 it has 87 and 937, and the menu still says "Header". Its 23 flags are all in the second course, and nothing marks the courses above. In Stretcher bond the same wall has no flag.
- **A click in the yard knocks the wall down.** On the finished Chapel, with the tool that the page opens with, click the saw (2,850 mm across, 450 below the ground). A doorway of 620 mm takes the place of the Chapel's own, and every brick falls. Any new opening removes those in its way with no message. Undo brings them back.
- **Outline removes openings with no message, where Move only strands them.** Draw a flat skyline at level 15 over the Chapel, and then one at level 45. All its openings are gone, and only Undo brings them back. README.md doesn't say so.
- **An outline that's drawn all the way round is ignored,** with no message. Draw (1000,0) (1000,30) (5000,30) (5000,0) and back to (1000,0).
- **An opening may stand out above the roof.** A round arch boxed from 1000 to 2600 and level 30 to 49 is accepted, and is built and glazed with nearly all its ring in the sky. Only its sides have to be inside the wall.
- **"Finished" doesn't mean that it would stand,** as README.md's account of the balance warns. Outline (1750,0) (1750,33) (4970,33) (4970,0), with a segmental doorway boxed from 2080 to 4640 and up to level 36, puts a flat arch of 2,560 mm on two free piers of 330, with no mark. Outline (3345,0) (1300,52) (5420,52) (3375,0) stands 466 bricks on a foot of 30 mm, also with none.
- **Center tells the Merchant's upper left window that it "isn't inside the wall",** though it plainly is. That's Move's reason for the new place, as the ticket asks.

The limits that were settled earlier still hold where I tried them: a run of 240 mm between two lintels is flagged in every bond, and a spike of 25 mm and 40 courses vanishes from a wall that says "Finished".

### What else I tried, and found sound
- 10,500 sketches made by up to 60 random strokes, with Center, Erase and the Brick sizes switch among them. None panicked or moved the marks, and the 2,500 that I put through survey.tests passed it.
- 9,000 skylines with no overhang, in every bond, with and without openings. All were built whole.
- Rows of up to twelve openings on the whole plot, at offsets from 30 to 100. The worst took about six times the Chapel's work.
- In Chromium, on the software GPU: changes, Undo and Redo part way through a build, which ended with the same figures as a fresh build outside the browser; replacing a drawing with a facade and getting it back; lifting the pointer over a panel; dragging the slider; keys after Undo is disabled; and a pinch in the middle of an Erase on a phone.

Nothing was tried on a real GPU.
