# Why the Sprites Flicker

The Firefly is an imaginary console with a screen of 128 by 80 pixels. It draws one line at a time, and each line has only a few slots for sprites. This page lets you watch it choose, and see who's left out.

It's written in Stet, and runs in the browser with no server. Stet's pages are experimental, and this one has only been tried in Chromium.

    stet run --watch    # serves it at http://127.0.0.1:8080
    stet test           # needs Node 22.15 or later, and Chromium
    stet prove
    stet release        # writes the site to site/dist

## Using it
- **Drag a sprite,** or click it and use the arrow keys. A click anywhere on the picture aims the beam at that pixel. Escape leaves no sprite selected.
- **The Add buttons** are above the list, and stay under the pointer, so each press on one adds another of its sprite until there are sixteen.
- **Picture** swaps the selected sprite's picture for any of the twelve. The new one stands where the old one stood, and keeps its letter, its place in the list and its trip. `S` opens the menu. There the arrow keys or a name's first letters find a picture, and Enter chooses it.
- **Trip** gives the selected sprite a path, which is marked over the picture. Dragging the sprite shifts the whole path. Drag the far end by its knob, or by any part of its dashed box that has no sprite in it. `T` goes to Trip, and `F` to the far end, which the arrow keys then move.
- **Delete** on a row of the list removes that row's sprite, and no more if it's held down. The focus goes to the next row, or else the one before, or else the panel. Anywhere else, Delete removes the selected sprite.
- **Watch this line** plays one scanline: the list is searched, the slots fill, and each pixel's winner is picked. You can also go forward or back by a step, a line or a frame.
- **Drag the list's rows** to reorder the sprites, or choose **Rotate** or **Flip** to change their order between frames. Pinned sprites stay at the front.
- **Frame by frame** compares any two frames, and **Who loses rows** charts each sprite over a whole cycle of them, with its figure for the present frame.
- Both show sixteen frames at a time, which are those that the present frame is among. So choosing another sixteen goes to the first of them.
- **Worst frame** and the chart's **Longest gap** show where the flicker is worst.
- At the two faster frame rates, the picture plays with its count of lost rows, its bars and its sprites' handles, and the panels wait.
- Haunted hall's tip says that G floats up only while there's a sprite G whose far end is higher than its home.
- Press `?` for the keys. They work while a closed drop-down has the focus too, and there the arrow keys choose, or Space opens it.
- The two faster frame rates make the picture flash, and `P` pauses it.

Each of the four scenes is kept in the browser as you left it. **Start over** puts the open one back to its example, and is one step to undo. Reloading the page clears Undo.

Tabs share the scenes, and a change in one clears Undo in the others. A tab that slept through such a change drops its own next one, and shows the newer scene. Any change to the scene ends a drag, on the picture or in the list, and letting go then does nothing.

If the saved scenes can't be read, the page shows the examples and says so, until that's dismissed or a change is made. That change's save keeps the unread text in the browser's storage, under "scene.unread". A tab that already has your scenes goes on showing them, and so says nothing.

## Limits
- **The fastest frame rate follows the display.** Each frame is held for a whole number of the display's, so that the flicker is even. "60 a second" is about 75 on a 75 Hz display, and 45 on a 90 Hz one.
- **A crash of the browser may lose the last minute's saves.**
- **Undo goes back 1,000 steps,** and Start over is one of them. After that many more, the scene that it replaced can't be got back.
- **Contrast themes aren't catered for.** With forced colors, the chart's bars and part of the title can't be seen.
- **The shortcuts may not all work on other keyboard layouts,** such as where a key needs Option, or the letters aren't Latin.

## The console's rules
The brief leaves these open, so they're this page's choices.
- There are up to 16 sprites, and 1 to 8 slots. Frames differ in their order, and in where the moving sprites are.
- A sprite is *eligible* on each line that it has a row on. An earlier slot is drawn in front of a later one.
- A row is *lost* when it gets no slot. One that has a slot and is covered by another sprite isn't lost.
- A sprite is always wholly on the screen, and each of its rows has a visible pixel. So there's no lost row that had nothing to show.

Paths:
- A moving sprite has a *trip* of 8, 16 or 32 frames. It's at its *home* in frame 1, goes straight to its *far end* in half the trip, comes back the same way, and repeats. At k frames from home its offset is k ÷ half the trip of the whole distance, with across and down each rounded towards home. So its place depends only on its path and the frame's number.
- A new path's far end is 16 pixels above home, or 16 below if that doesn't fit. Another trip keeps both ends. Still leaves the sprite at home and forgets the path.
- Both ends are wholly on the screen. Moving the sprite shifts its whole path, and stops in each direction when either end meets an edge. A saved path that breaks these rules makes the save unreadable.
- The *cycle* is the least common multiple of the order's cycle and every trip, so it has up to 480 frames.
- Rows belong to the sprite. They're counted from its top, whichever lines they're on, so a row that only moved hasn't been lost, vanished or come back.
- **What the eye sees** blends this frame with those just before it, going round the cycle: as many in all as the order takes to repeat.
- **Worst frame** is the earliest of the frames that lose the most rows.
- A sprite's **Longest gap** is the most consecutive frames in which any one of its rows is lost, counting round the end of the cycle. It's "always" if a row is never drawn.

Swapping a picture:
- The new picture's bottom left corner is where the old one's was, at home and at the far end, whichever frame is showing.
- A sprite still has to be wholly on the screen. So an end where the new picture would cross the top or the right edge moves down or left, just far enough to fit. An end that fits stays where it is. Swapping back doesn't take that move back, but Undo does.
- The sprite keeps its letter, its place in the list and its trip, and its name follows the picture, in the scene's tip too. No other sprite or setting changes, and nor does the present frame.
- A swap is saved, and is one step to undo. Choosing the picture that it already has changes nothing, and adds no step.

## What's proved
These hold for every scene. They're about the code in site/src/rules, and not the page that shows its answers.

The picture:
- **No line draws more sprites than the limit.** Each pixel of a frame comes from the backdrop or from a sprite in one of that line's slots.
- **Slots go to the first eligible sprites in that frame's order,** and nothing is dropped while a slot is empty.
- **Transparent pixels never hide anything.** A pixel has the color of the first slot that has one there, or else the backdrop's. Where a sprite is transparent, the pixel is what it would be if that slot were empty.
- **The count of lost rows is exact.** A frame's total and each sprite's own count are just the rows that got no slot. Outside those rows, the picture is what a console with no limit would draw.
- A sprite has its drawing's pixels at its own place, and is eligible on just the lines where it has a color.
- The image that's made from one frame is exactly that frame's picture. A blend of several is their average, rounded down.
- Working out a scene's frames never panics.

The paths:
- **A sprite is wholly on the screen in every frame,** at the place that the rules above give for its path and that frame's number. With no path it's always at home.
- A new path, another trip and Still do what those rules say. Moving the far end changes nothing else, and it stops at the edges. Moving the sprite shifts both ends alike, as far as was asked or until one meets an edge.
- The cycle is the least common multiple of the order's cycle and every trip, and is at most 480 frames. With no paths, it's the order's cycle.
- A sprite counts as going up just when some frame has it above its home. That Haunted hall's tip asks this of the right sprite is only tested.
- **Moving alone never loses a row.** A row is always drawn if its line has enough slots for all the sprites on it.

Swapping a picture:
- **Each end keeps its bottom left corner,** unless the new picture would cross the top or the right edge there. Then that end moves in just far enough. The letter and the trip are kept, and the same picture changes nothing.
- If the new picture fits at both ends, its bottom left corner is the old one's in every frame, and swapping back gives just the sprite that there was.
- **A swap changes no other sprite,** no setting and no place in the list. That Undo takes it back is only tested.

The order:
- Each frame's order has every sprite once, with the pinned ones still in front. Rotate starts the others the chosen number of places further on in each frame, and Flip reverses them in every second frame.
- A cycle leaves nothing out: the frames after it repeat it exactly. That the order doesn't repeat sooner is only tested.
- **The order never changes how many rows a given frame loses,** for any arrangement of the sprites, any paths and any limit.
- Rotating by one place with nothing pinned puts each sprite first in some frame, and draws every row in some frame.
- A pinned sprite is whole in every frame, unless it's further down the list than there are slots.

The figures that people choose an order by, which all go by a sprite's own rows:
- The rows that they count as lost in a frame are just those that its picture leaves out.
- **Never drawn** counts the sprite's rows that no frame of the cycle draws.
- The chart lists every sprite, with the rows that it loses in each frame, their sum, and how many frames it loses any in.
- **Longest gap** is the longest run of frames in which any one of the sprite's rows stays lost. It's the whole cycle just when a row is never drawn.
- **Worst frame** is the earliest of those that lose the most rows, with how many. There's none just when no frame loses any.
- **The sentence above the chart** gets two counts: the sprites that have a row that's never drawn, and the others that lose a row in some frame. Both are zero just when every sprite is whole in every frame.
- **Came back** lists just the sprites with rows that the present frame draws and the other doesn't, each with how many. **Vanished** is the same the other way round.

Editing and choosing scenes:
- **Choosing a scene changes none of the four, and editing one changes no other.** This relies on looking up each kept scene, which is only tested.
- Moving a sprite, moving its far end or choosing its trip changes nothing else in the scene. A still sprite goes to the place that was asked for if it fits there.
- Adding a sprite leaves the other sprites as they were. Its picture, where it stands and that there's room for sixteen are only tested.

The beam:
- A step forward skips no sprite, pixel, line or frame, and starts again only after the last of them.
- A step back undoes a step forward, and the other way round, even where it crosses into another line or frame.
- How much of the search and of the line is shown at each step is only tested.

## Where the proofs stop
- They end at the values that the rules give the views. No claim says that a view asks about the right frame, or shows the answer in the right place, or that the image reaches the canvas.
- No claim covers dragging the list's rows, or says that a press or a key changes the sprite that you meant.
- No claim says that the page saves what the rules give it, or that Undo and a second tab leave it alone. Two tabs that save within a few milliseconds can still lose one change.
- They take the drawings, the backdrops and the palette as given.
- Apart from the one about panics, a claim says nothing about a call that panics or never ends.

## What's checked as it runs
- The saved scenes are checked as they're read. If one breaks the console's rules, the page says that they couldn't be read, and starts again from the examples.
- The list is checked after each change, for at most 16 sprites and no letter twice.
- A frame or a cycle is only asked about the lost rows of its own sprites, and two frames are only compared if both are in the cycle.

## What's only tested
- All that the page shows. site/src/read_back.tests opens 22 crowded scenes in Chromium, 8 of them with paths and cycles of up to 96 frames, and goes to random frames, lines and steps. It compares the list, the slots, the close-up, the outlines, the bars, the chart, the comparison and the worst frame with a separate, plain model. Five more are compared after a swap. The seeds are fixed, so every run tries the same scenes.
- That the pixels reach the canvases. All of the console's picture is read for one frame and one blend, and the four edges of each kind of picture on each backdrop. In the crowded scenes, only a sample is read.
- The wording of the narration and of the sentence above the chart, on examples that were worked out by hand. What's said of each pixel is also compared with the model, on generated scenes.
- That the order's cycle has no order twice, and which sprite or far end a press picks.
- That the eye is given the right frames to blend, and that the thumbnails and the bars show the right sixteen.
- That a scene with no paths shows what it did before there were any, and that a save from then opens as it was.
- That the page fits windows from 360 pixels wide, with a mouse or a touch screen, and that the list's names are whole. One that hasn't room takes a second line. The widths are tried 30 pixels apart, in one font.
- That a phone has the chart's last two figures apart, and that the picture and its play buttons fit 1366 by 768.
- All that the page does: playing, dragging, interrupted drags, editing a path, choosing a picture by pointer, touch or keys, adding a sprite, Start over, saving, and two tabs at once.
- That a swap is saved, is one step to undo and stays on the present frame, and that the sprite's name follows it.
- That each shortcut does on each closed drop-down just what it does on a button, and that the keys alone can work them all.
- That a change from this tab or another ends a row's drag, whether the mouse, a finger or the keys began it.
- That an Add button stays where it is from an empty list to a full one.
- That Haunted hall's tip says that G floats up just when the frames show it, on generated edits, and that the picture stays put as the tip changes.
- That Delete on a row removes that row's sprite and no other, and where the focus goes.
- That the page says so when the examples stand in for scenes that it couldn't read. The sentence is marked as an alert, but no screen reader has been tried.
- That nothing done in one scene loses the work in another. All four are compared after each kind of change, after Undo and Redo, and in a tab that has missed a save in any of them.

Whole frames are also compared with a separate painter, and the figures of moving scenes with the model, on generated scenes, in case a claim itself is wrong.

Speed is only measured by hand, with `stet profile`. With sixteen moving sprites and 480 frames, and no GPU, playing took 6 to 9 ms a frame, and each move of a drag about 30 ms.

## The code
| In site/src | What it has |
|-|-|
| rules/ | The console, with no page in it. Start at scanline.stet, and then read frame.stet and film.stet. motion.stet and sprite.stet have the paths and the swap, and tally.stet finds a frame's losses without drawing it. losses.stet, gap.stet and comparison.stet have the figures that are shown |
| workbench.stet | The scene that's being edited, with its saving and Undo. What's saved is the Album in rules/album.stet |
| playback.stet | Where the beam is, and playing |
| commands.stet | The keyboard's shortcuts. Delete on a row is in views/sprite_list.stet |
| views/ | A file for each part of the page, with its styles and tests |
| model.tests | The plain console that the other tests compare with. Keep it apart from the rules |

It uses Stet's look, icons, sortable list, data table, undo, tabs, menus, dialog, toasts, tooltips and shortcuts. It leaves out these parts:
- extra/sortable/dragging, for the sprites on the screen. That waits for the pointer to travel before it lifts anything, and reports places in the window. Here a press aims the beam at once, and a sprite has to move by one of the console's pixels.
- The menus' Select, for Picture, which is a Menu. A Select that has the focus takes the letter keys even when it's closed, so the shortcuts would stop working after a swap.
- extra/data_table/pagination, for the sixteen frames at a time. It numbers the pages, and people here look for a frame's number.
- extra/zoomable, since a drag on the picture moves a sprite or the beam, and the close-up already magnifies it.
- extra/panes, since the columns rearrange themselves for the window, and the picture has a fixed shape.
