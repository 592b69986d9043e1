# Reviews

## 2027-01-09, at bf707e1
Four bugs were found. None is in the console's picture or its figures.

### What was tried
The built page was driven in Chromium, by mouse, keys and emulated touch. No other browser, real phone or screen reader was tried.
- 1,440 random actions in 12 sessions, with cycles of up to 480 frames: drags to the edges, paths, swaps, reordering, settings, Undo, Redo and reloads. After each, every pixel of the picture or the blend, the slots, the chart, the comparison and Worst frame's count were compared with a model written for this review. They always agreed.
- Changes in the middle of a drag, held keys, and shortcuts in the menus and the help.
- Two tabs, a tab that missed a save, full storage, damaged saves, and getting work back after Start over.
- Windows from 360 to 1920 pixels wide. Sixteen moving sprites played at 60 frames a second, blended too.

### Bugs, worst first
Each starts from a first visit.

**1. A drag of a list's row outlasts a change of scene, and reorders the other scene.**
- Input: choose Dragon. Drag Coil C's row to the top of the list, press Ctrl+Z while still holding it, and let go. By keys alone: on "Move Coil C", press Space, Up, Up, Ctrl+Z and Space.
- Right answer: Parade is open and unchanged, and Redo goes back to Dragon. README.md says "Any change to the scene ends a drag", and nothing in Parade was picked up.
- What it did: Parade's **Mushroom C** went to the top of Parade's list. That was saved, and Redo was disabled.
- Another tab can cause it too. In Parade, click Mushroom C's handle, choose Invaders in a second tab, and click Alien A in the first tab's list. **Alien C** goes to the top of Invaders.
- The drag also outlasts an Undo that stays in the same scene, and its drop then clears Redo.

**2. The page doesn't fit a phone that's 360 pixels wide.**
- Input: open it at 360 by 740 with a touch screen. In a test, that's `add_touch_screen()` before `visit("/")`. It fits at 375.
- Right answer: it fits, and each row of the list names its sprite. README.md says that it fits a phone, and the ticket excuses only windows narrower than 360.
- What it did: the page is 373 pixels wide, and scrolls sideways. Haunted hall, What the eye sees, Rewind, Next line and Frame rate run off the right edge.
- In the list, Mushroom C and Mushroom E both read "Mushroo…", so nothing says which has the slot and which was dropped. The exact widths will depend on the phone's font.

**3. Undo can't take back Start over after 1,000 more steps.**
- Input: choose 2 slots, add a Bat, and press Start over. Click Knight A, and hold Right and Left by turns for 1,000 moves, which is about 35 seconds at a usual repeat rate. Then Undo until it's disabled.
- Right answer: 2 slots and twelve sprites, as it is after 999 moves. README.md says that Undo takes Start over back "until the page is reloaded", and gives no limit.
- What it did: Undo stopped at the example, with 4 slots and eleven sprites. The earlier scene was gone, with no warning.

**4. Haunted hall's tip says that a still sprite floats.** Part of this was noted when the last ticket closed.
- Input: in Haunted hall, remove Ghost G and add a Rocket.
- Right answer: the tip says nothing false about the new sprite, which is still, in a scene of one frame.
- What it did: it reads "Play the frames, and Rocket G floats up." Before the Rocket is added, it names Ghost G, which isn't there.

### For the owner to decide
These were all seen. README.md gives the first four, at least in part.
- **Should looking at a scene in one tab clear Undo in another?** Edit Parade, press Start over, and choose Dragon in a second tab. The first tab turns to Dragon too, and the edited Parade can't be got back. A reload loses it as well, and Start over doesn't ask first.
- **Should a tab say when it drops a change?** After it missed a save to Dragon, Add Bat in Parade did nothing, with no message and nothing new to see.
- **Should one damaged scene cost all four?** With one bad figure in Parade, the good Dragon was replaced by its example too. The page says so and keeps the text, but offers no way to get it back. Just choosing a scene is enough to save over it.
- **Does it matter that two tabs can lose a change?** With both clicks timed for the same millisecond, a change was lost in 10 tries of 10. One person could hardly do that.
- **Should a frame that has gone come back?** In Dragon, go to frame 6 and choose Fixed, which shows frame 1 of 1. Give Knight A a trip of 8, and the page jumps to frame 6 of 8.
- **Should scrolling by a finger on the picture keep the beam and the selection?** A swipe that starts on the backdrop scrolls the page, but also moves the beam and leaves no sprite selected, which disables Picture and Trip.
