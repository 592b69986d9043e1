# Why the Sprites Flicker

The Firefly is an imaginary console with a screen of 128 by 80 pixels. It draws one line at a time, and each line has only a few slots for sprites. This page lets you watch it choose, and see who's left out.

It's written in Stet, and runs in the browser with no server. Stet's pages are experimental, and this one has only been tried in Chromium.

    stet run --watch    # serves it at http://127.0.0.1:8080
    stet test           # needs Node 22.15 or later, and Chromium
    stet prove
    stet release        # writes the site to site/dist

## Using it
- **Drag a sprite,** or click it and use the arrow keys. A click anywhere on the picture aims the beam at that pixel.
- **Watch this line** plays one scanline: the list is searched, the slots fill, and each pixel's winner is picked. You can also go forward or back by a step, a line or a frame.
- **Drag the list's rows** to reorder the sprites, or choose **Rotate** or **Flip** to change their order between frames. Pinned sprites stay at the front.
- **Frame by frame** compares any two frames, and **Who loses rows** charts each sprite over a whole cycle of them.
- Press `?` for the keys. The two faster frame rates make the picture flash.

The scene is kept in the browser. Choosing a scene replaces it with that example, which Undo takes back until the page is reloaded.

## The console's rules
The brief leaves these open, so they're this page's choices.
- There are up to 16 sprites, and 1 to 8 slots. Sprites move only when you move them, so frames differ only in their order.
- A sprite is *eligible* on each line that it has a row on. An earlier slot is drawn in front of a later one.
- A row is *lost* when it gets no slot. One that has a slot and is covered by another sprite isn't lost.
- A sprite is always wholly on the screen, and each of its rows has a visible pixel. So there's no lost row that had nothing to show.

## What's proved
These hold for every scene, of the code in site/src/rules.
- **No line draws more sprites than the limit.** Each pixel of a frame comes from the backdrop or from a sprite in one of that line's slots.
- **Slots go to the first eligible sprites in that frame's order,** and nothing is dropped while a slot is empty.
- **Transparent pixels never hide anything.** A pixel has the color of the first slot that has one there, or else the backdrop's. Where a sprite is transparent, the pixel is what it would be if that slot were empty.
- **The count of lost rows is exact.** A frame's total, and each sprite's count in each frame, are just the rows that were on a line and weren't in the slots that it was drawn from.
- Each frame's order has every sprite once, with the pinned ones still in front. Rotating by one place with nothing pinned puts each sprite first in some frame.
- A step back undoes a step forward, and the other way round, across lines and frames too.

## What's only tested
- Which lines a sprite is on, and which color it has at a pixel. The proofs take those as given, so whole frames are also compared with a separate painter, on generated scenes.
- The exact orders that Rotate and Flip give, that a cycle then repeats, and that the order never changes how many rows a frame loses.
- The chart's other figures, such as the rows that are never drawn, the comparison of two frames, and the narration.
- All that the page shows and does. Tests in Chromium read back the canvas, the list, the slots and the chart, and try dragging, interrupted drags, Undo, saving and two tabs at once.

## The code
| In site/src | What it has |
|-|-|
| rules/ | The console, with no page in it. Start at scanline.stet, and then read frame.stet and film.stet |
| workbench.stet | The scene that's being edited, with its saving and Undo |
| playback.stet | Where the beam is, and playing |
| commands.stet | The keyboard's shortcuts |
| views/ | A file for each part of the page, with its styles and tests |

It uses Stet's look, icons, sortable list, data table, undo, tabs, dialog, tooltips and shortcuts. It leaves out these parts:
- extra/sortable/dragging, for the sprites on the screen. That waits for the pointer to travel before it lifts anything, and reports places in the window. Here a press aims the beam at once, and a sprite has to move by one of the console's pixels.
- extra/zoomable, since a drag on the picture moves a sprite or the beam, and the close-up already magnifies it.
- extra/panes, since the columns rearrange themselves for the window, and the picture has a fixed shape.
