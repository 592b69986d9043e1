# Why the Sprites Flicker

This page is for people who make games for old consoles, and for anyone who has wondered why those games flicker. A *sprite* is a small picture, such as a knight or a coin, that a game moves over its backdrop. The Firefly is an imaginary console that draws its screen one line at a time, and each line has *slots* for only a few sprites. You arrange the sprites, watch the console choose among them, and see who's left out.

It's written in Stet, and runs in the browser with no server.

    stet run --watch    # serves it at http://127.0.0.1:8080
    stet test           # needs Node 22.15 or later, and Chromium
    stet prove
    stet release        # writes the site to site/dist

## A first look
1. A first visit opens Parade, which loses 18 rows of its sprites. The *beam*, which is where the drawing has got to, is on line 58. There the slots say "No room for Mushroom E and Slime F." The chart says "3 sprites have rows that are never drawn."
2. Choose **Rotate**, which changes the sprites' order between frames. It's frame 1 of 11, and 18 rows are still lost, but the chart now says "11 sprites flicker, but every row is drawn in some frame."
3. Press **Next frame**. Again 18 rows are lost, and now there's "No room for Slime F and Knight A." The sprites take turns to vanish, and that's the flicker.
4. Press **Watch this line** to see why. The list is searched, the slots fill, and each pixel's winner is picked.

## Using it
**Watching.** A click on the picture aims the beam, and you can go forward or back by a step, a line or a frame. **Frame by frame** compares any two frames, and **Who loses rows** charts each sprite over a cycle, with its figure for the present frame. Both show the sixteen frames that the present one is among, so choosing another sixteen goes to the first of them.

**The two faster frame rates make the picture flash, and `P` pauses it.** At those rates the picture plays with its count of lost rows, its bars and its sprites' handles, and the panels wait.

**Arranging.** Drag a sprite, or click it and use the arrow keys. Drag the list's rows to reorder them. Any change to the scene ends either kind of drag, and letting go then does nothing.
- The **Add** buttons stay under the pointer, so each press adds another of that sprite.
- **Trip** (`T`) gives the selected sprite a path, which is marked over the picture. Drag its far end by the knob, or by any part of its dashed box that has no sprite in it, or press `F` and use the arrow keys.
- **Picture** (`S`) swaps the selected sprite's picture for any of the twelve. In its menu the arrow keys or a name's first letters find one, and Enter chooses it.
- **Delete** on a row of the list removes that row's sprite, and no more if it's held down. The focus goes to the next row, or else the one before, or else the panel. Anywhere else, Delete removes the selected sprite.
- Escape leaves no sprite selected, and `?` lists the keys. They work on a closed drop-down too, where the arrow keys choose and Space opens it.

**Saving.** Each of the four scenes is kept in the browser as you left it, and **Start over** puts the open one back to its example. Each change is saved, and is one step to undo, but one that leaves everything as it was adds no step. Reloading the page clears Undo.

Tabs share the scenes, and a change in one clears Undo in the others. A tab that slept through such a change drops its own next one, and shows the newer scene.

One damaged scene, such as one that breaks the rules below, makes all four unreadable. The page then shows the examples and says so, until that's dismissed or a change is made. That change's save keeps the unread text in the browser's storage, under "scene.unread". A tab that already has your scenes goes on showing them, and says nothing.

## The rules
The brief, which is SPEC.md, leaves these open, so they're this page's choices.

### Lines and slots
- The screen is 128 by 80 pixels. There are up to 16 sprites, each with its own letter, and 1 to 8 slots.
- A sprite is always wholly on the screen, and each of its rows has a visible pixel. It's *eligible* on each line that it has a row on.
- An earlier slot is drawn in front of a later one. A row is *lost* when it gets no slot, and not when it's only covered.

### The order
- The list is frame 1's order. **Rotate** starts the search the chosen number of places further on in each frame, and **Flip** reverses it in every second frame.
- Pinned sprites stay at the front. The pin is a count, and doesn't follow a sprite.
- The *cycle* is the least common multiple of the order's cycle and every trip, so it has up to 480 frames.

### Paths and pictures
- A moving sprite has a *trip* of 8, 16 or 32 frames. It's at its *home* in frame 1, goes straight to its *far end* in half the trip, comes back the same way, and repeats. At k frames from home it has gone k ÷ half the trip of the way, with across and down each rounded towards home.
- A new path's far end is 16 pixels above home, or 16 below if that doesn't fit. Another trip keeps both ends. **Still** leaves the sprite at home, and forgets the path.
- Moving a sprite shifts its whole path, and stops in each direction when either end meets an edge. The far end moves alone, and stops at the edges.
- A swap puts the new picture's bottom left corner where the old one's was, at both ends. An end where it would cross the top or the right edge moves in just far enough, and swapping back doesn't reverse that.
- A swap keeps the sprite's letter and trip, and the present frame. The sprite's name follows its picture.
- Haunted hall's tip says that G floats up, by its present name, only while there's a sprite G whose far end is higher than its home. The picture stays put as the tip changes.

### The figures
Rows are counted from the sprite's top, whichever lines they're on, so a row that only moved hasn't been lost.
- **Never drawn** counts a sprite's rows that no frame draws. The chart's sentence counts the sprites that have such a row, and the others that lose any row.
- **Longest gap** is the most frames running in which any one of a sprite's rows is lost, going round the cycle. It's "always" if a row is never drawn.
- **Worst frame** is the earliest of those that lose the most rows. There's none if nothing is lost.
- **Came back** lists the sprites with rows that the present frame draws and the other doesn't, and **Vanished** is the reverse.
- **What the eye sees** blends this frame with those just before it, going round the cycle, and takes as many as the order needs to repeat.

## Limits
- Choosing a scene is a change, so it clears Redo.
- Undo goes back 1,000 steps. After that many more, a scene that Start over replaced can't be got back.
- A crash of the browser may lose the last minute's saves, and two tabs that save within a few milliseconds can lose one change.
- A tap that slips moves the sprite.
- Backspace removes no sprite. The shortcuts may not all work on other keyboard layouts, such as where a key needs Option or the letters aren't Latin.
- The page fits windows from 360 pixels wide, and a name that hasn't room takes a second line. The play buttons fit 1366 by 768 with a mouse, but not with a touch screen.
- Each frame is held for a whole number of the display's, so that the flicker is even. "60 a second" is about 75 on a 75 Hz display, and 45 on a 90 Hz one.
- With a contrast theme's forced colors, the chart's bars and part of the title can't be seen.
- Stet's pages are experimental. This one has only been tried in Chromium, and with no screen reader.

## What's proved
The brief's three rules hold for every scene:
1. **No line draws more sprites than the limit, and slots go to the first eligible sprites in that frame's order.** Each pixel comes from the backdrop or from a sprite in one of its line's slots.
2. **Transparent pixels never hide anything.** A pixel has the color of the first slot that has one there, or else the backdrop's.
3. **The count of lost rows is exactly what was left out,** for the frame and for each sprite. Outside those rows, the picture is what a console with no limit would draw.

These are proved too:
- In every frame a sprite is wholly on the screen, has its drawing's pixels at its own place, and is eligible on just the lines where it has a color.
- An image has exactly its frame's pixels, and a blend has the average of its frames, rounded down. Working out a scene's frames never panics.
- The order, the cycle, the paths and the place that a swap gives follow the rules above, and the frames after a cycle repeat it exactly. If a new picture fits at both ends, its corner is the old one's in every frame, and swapping back leaves no trace.
- The chart's numbers, Worst frame, Came back and Vanished are as described above, and count as lost just the rows that the pictures leave out.
- The order never changes how many rows a given frame loses, and a row is always drawn if its line has a slot for every sprite on it.
- Rotating by one place with nothing pinned draws every row in some frame. A pinned sprite is always whole, unless it's further down the list than there are slots.
- Moving a sprite, or changing its trip or its picture, changes nothing else in the scene. Adding or removing one leaves the others as they were.
- Choosing a scene changes none of the four, and editing one changes no other. Looking up each kept scene is only tested.
- A sprite counts as going up just when some frame has it above its home.
- A step of the beam skips no sprite, pixel, line or frame, and a step back and a step forward undo each other.

The proofs are about site/src/rules, and end at the values that it gives the views. They take the drawings, the backdrops and the palette as given. Apart from the one about panics, they say nothing of a call that panics or never ends.

A few things are checked as the page runs. A save is checked against the rules as it's read. The list is checked for its size and its letters as a sprite is added, removed or reordered. A figure is only worked out for the scene's own sprites and frames.

## What's only tested
- **All that the page shows is only tested,** including that each view asks about the right frame and step. read_back.tests compares the panels with a separate, plain model, in Chromium, on 27 crowded scenes from fixed seeds. Every pixel of the picture is read for one frame and one blend, and otherwise only the edges or a sample. The wording is checked on examples, and what's said of each pixel against the model.
- **So is all that the page does:** playing, dragging, the keys and the focus, which sprite a press or a key means, Undo, saving, old and damaged saves, and two tabs at once.
- **So is the layout,** at widths 30 pixels apart, in one font, with touch emulated.
- **So are a few of the rules:** that the order doesn't repeat sooner than its cycle, which frames the eye blends, what Add adds and where, that there's room for sixteen, and that the tip asks about the right sprite.

In case a claim is itself wrong, generated frames are also compared with a separate painter, and their figures with the model.

Speed is only measured by hand, with `stet profile`. With sixteen moving sprites and 480 frames, and no GPU, playing took 6 to 9 ms a frame, and each move of a drag about 30 ms.

## The code
| In site/src | What it has |
|-|-|
| rules/ | The console, with no page in it. Read scanline.stet, frame.stet and film.stet in that order. theorems.stet begins with a map of the proofs |
| workbench.stet | The scene that's being edited, with its saving and Undo. What's saved is the Album in rules/album.stet |
| playback.stet | Where the beam is, and playing |
| commands.stet | The keyboard's shortcuts. Delete on a row is in views/row_focus.stet |
| views/ | A file for each part of the page, with its styles and tests |
| model.tests | The plain console that the other tests compare with. Keep it, the painter in rules/frame.tests and every spec function apart from the code that they check |

It uses Stet's look, icons, sortable list, data table, undo, tabs, menus, dialog, toasts, tooltips and shortcuts. It leaves out these parts:
- extra/sortable/dragging waits for the pointer to travel before it lifts anything. On the picture, a press aims the beam at once, and a sprite has to move by one of the console's pixels.
- The menus' Select takes the letter keys even when it's closed, which would stop the shortcuts. So Picture is a Menu.
- extra/data_table/pagination numbers the pages, and people here look for a frame's number.
- extra/zoomable would take the drag that moves a sprite or the beam, and the close-up already magnifies the picture.
- extra/panes isn't needed, since the columns rearrange themselves for the window, and the picture has a fixed shape.
