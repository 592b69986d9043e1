# Reviews

## 2027-01-09, at bf707e1
Four bugs were found. None is in the console's picture or its figures.

### What was tried
The built page was driven in Chromium, by mouse, keys and emulated touch. No other browser, real phone or screen reader was tried.
- 1,440 random actions in 12 sessions, with cycles of up to 480 frames: drags to the edges, paths, swaps, reordering, settings, Undo, Redo and reloads. After each, every pixel of the picture or the blend, the slots, the chart, the comparison and Worst frame's count were compared with a model written for this review. They always agreed.
- Changes in the middle of a drag, held keys, and shortcuts in the menus and the help.
- Two tabs, a tab that missed a save, full storage, damaged saves, and getting work back after Start over.
- Windows from 360 to 1920 pixels wide. Sixteen moving sprites played at 60 frames a second, blended too.

### Bugs, worst first
Each starts from a first visit.

**1. A drag of a list's row outlasts a change of scene, and reorders the other scene.**
- Input: choose Dragon. Drag Coil C's row to the top of the list, press Ctrl+Z while still holding it, and let go. By keys alone: on "Move Coil C", press Space, Up, Up, Ctrl+Z and Space.
- Right answer: Parade is open and unchanged, and Redo goes back to Dragon. README.md says "Any change to the scene ends a drag", and nothing in Parade was picked up.
- What it did: Parade's **Mushroom C** went to the top of Parade's list. That was saved, and Redo was disabled.
- Another tab can cause it too. In Parade, click Mushroom C's handle, choose Invaders in a second tab, and click Alien A in the first tab's list. **Alien C** goes to the top of Invaders.
- The drag also outlasts an Undo that stays in the same scene, and its drop then clears Redo.

**2. The page doesn't fit a phone that's 360 pixels wide.**
- Input: open it at 360 by 740 with a touch screen. In a test, that's `add_touch_screen()` before `visit("/")`. It fits at 375.
- Right answer: it fits, and each row of the list names its sprite. README.md says that it fits a phone, and the ticket excuses only windows narrower than 360.
- What it did: the page is 373 pixels wide, and scrolls sideways. Haunted hall, What the eye sees, Rewind, Next line and Frame rate run off the right edge.
- In the list, Mushroom C and Mushroom E both read "Mushroo…", so nothing says which has the slot and which was dropped. The exact widths will depend on the phone's font.

**3. Undo can't take back Start over after 1,000 more steps.**
- Input: choose 2 slots, add a Bat, and press Start over. Click Knight A, and hold Right and Left by turns for 1,000 moves, which is about 35 seconds at a usual repeat rate. Then Undo until it's disabled.
- Right answer: 2 slots and twelve sprites, as it is after 999 moves. README.md says that Undo takes Start over back "until the page is reloaded", and gives no limit.
- What it did: Undo stopped at the example, with 4 slots and eleven sprites. The earlier scene was gone, with no warning.

**4. Haunted hall's tip says that a still sprite floats.** Part of this was noted when the last ticket closed.
- Input: in Haunted hall, remove Ghost G and add a Rocket.
- Right answer: the tip says nothing false about the new sprite, which is still, in a scene of one frame.
- What it did: it reads "Play the frames, and Rocket G floats up." Before the Rocket is added, it names Ghost G, which isn't there.

### For the owner to decide
These were all seen. README.md gives the first four, at least in part.
- **Should looking at a scene in one tab clear Undo in another?** Edit Parade, press Start over, and choose Dragon in a second tab. The first tab turns to Dragon too, and the edited Parade can't be got back. A reload loses it as well, and Start over doesn't ask first.
- **Should a tab say when it drops a change?** After it missed a save to Dragon, Add Bat in Parade did nothing, with no message and nothing new to see.
- **Should one damaged scene cost all four?** With one bad figure in Parade, the good Dragon was replaced by its example too. The page says so and keeps the text, but offers no way to get it back. Just choosing a scene is enough to save over it.
- **Does it matter that two tabs can lose a change?** With both clicks timed for the same millisecond, a change was lost in 10 tries of 10. One person could hardly do that.
- **Should a frame that has gone come back?** In Dragon, go to frame 6 and choose Fixed, which shows frame 1 of 1. Give Knight A a trip of 8, and the page jumps to frame 6 of 8.
- **Should scrolling by a finger on the picture keep the beam and the selection?** A swipe that starts on the backdrop scrolls the page, but also moves the beam and leaves no sprite selected, which disables Picture and Trip.

## 2027-01-09, second review, at 4f9f60e
Four more bugs were found, and again none is in the console's picture or its figures. The code hasn't changed since the review above, so its bugs are still open.

### What was tried
The site from `stet release` was driven in Chromium. Touch, contrast themes and keyboard layouts were emulated. No other browser, real device or screen reader was tried.
- 1,600 random actions while steps, lines or frames were playing, at all three rates. After every 40, the paused page was compared with a fresh tab at the same save, frame, line and step. The picture, thumbnails, list, slots, close-up and chart always agreed, and nothing panicked.
- The shortcuts with each kind of control focused, with Caps Lock, and on other layouts.
- Double clicks, pressing the same spot again, and whether buttons stay put as the page changes.
- Touch drags that meet a second finger, a long press, Delete or another scene.
- Tablets, phones on their side, contrast themes and a larger font.
- Each sortable column of the chart, storage that's blocked altogether, and memory over 90 seconds of play. These were all fine.

### Bugs, worst first
Each starts from a first visit.

**1. After a choice from a drop-down, the shortcuts stop: P can't pause the flashing, and T changes the scene.**
- Input: choose Dragon, play the frames, choose "60 a second" with Frame rate, and press P.
- Right answer: the frames pause, as the help says. The drop-down has closed, and README.md gives this very fault as its reason for not using a Select for Picture.
- What it did: the picture went on flashing. Escape and `?` did nothing either. P worked again after a Tab.
- Input: choose Dragon, select Coil C, choose "The first 2" under Pin to the front as the tip says, and press T.
- Right answer: "`T` goes to Trip", and the scene is unchanged.
- What it did: it pinned **the first 3**, the cycle went from 8 frames to 7, and that was saved. Likewise, with the chart's "Frames 1–16" focused, F went to frame 17 and not to the far end.

**2. On a phone, tapping Add Ghost twice adds a ghost and then removes it.**
- Input: at 390 by 800 with a touch screen, scroll Add Ghost to the middle of the window. Tap its center, and a second later tap the same spot.
- Right answer: thirteen sprites, with two ghosts. Adding several is how a line gets crowded.
- What it did: eleven sprites. The buttons moved down a row, and the second tap went to Ghost L's Remove. It's the same at 375, and at 412 if the tap is 8 pixels higher.
- With a mouse at 1366 by 768, two clicks on Add Rocket, 0.7 seconds apart, gave Rocket L and **Ghost M**. A quick double click adds just the one.

**3. On a tablet, the list doesn't say which mushroom is which.** The first review saw this only at 360 pixels.
- Input: open it at 1024 by 768 with a touch screen.
- Right answer: the rows read Mushroom C and Mushroom E, as they do with a mouse. The slots, the narration and the chart all go by those letters.
- What it did: both read "Mushroo…". So they did at 932, 1180 and 1280 wide, though they fit from 375 to 915. The exact widths will depend on the font.

**4. With a contrast theme, the chart has no bars, and the title has no "Flicker".**
- Input: turn on forced colors, as Windows's contrast themes do, and choose Dragon.
- Right answer: Who loses rows shows its bars, and the title is whole.
- What it did: every bar was invisible, in a light theme and a dark one. The present frame's box was empty for Coil G, which loses 8 rows there, just as for Knight A, which loses none. The figures could still be read.
- The title read "Why the Sprites". In the light theme, the handles for dragging the list's rows could hardly be seen.

### For the owner to decide
These were all seen.
- **Should a tap that slips a little move a sprite?** At 390 wide, a tap on Slime F that slid 2 pixels moved it down a line. The frame then lost 17 rows and not 18, and Redo was cleared. README.md means a drag to start at once, but a tap on the picture is also how a finger selects a sprite or aims the beam.
- **Should the selection pass to another scene's sprite?** Choose Dragon, select Coil C, and press Ctrl+Z. Parade opens with Mushroom C selected, and Delete removes it. Choosing a scene by its button leaves nothing selected.
- **Should looking at another scene clear Redo?** Choose 2 slots, Undo, look at Dragon and come back. The change can't be redone.
- **Should the keys work on other keyboards?** `]` did nothing when typed with Option, as on a German Mac, and nor did the J key on a Russian layout. Backspace, which a Mac calls Delete, removes no sprite.
- **Should Later bars stay under the finger on a phone?** At 390 by 800, in Parade with Rotate and a trip of 8 for Knight A, it jumped up 226 pixels on reaching the last frames.
- **Must the page fit with a touch screen or a larger font at 1366 by 768?** With touch as the main pointer, the play buttons end 76 pixels below the window. With the browser's font at 20 pixels, "Step 33 of 139" runs into "Line 58", and the chart's last column is cut off.
