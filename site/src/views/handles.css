.handles { position: absolute; inset: 0; outline: none; cursor: crosshair; user-select: none }

/* A finger drags a sprite, and scrolls the page from anywhere else. */
.handle {
  position: absolute;
  min-width: 0;
  min-height: 0;
  padding: 0;
  border-radius: 0;
  background: none;
  cursor: grab;
  touch-action: none;
  transition: none;
}

.carrying, .carrying .handle { cursor: grabbing }
.handle:hover { outline: 1px dashed #fff9; outline-offset: 2px }
.handle.selected { outline: 2px solid #fff; outline-offset: 2px }
.handle.checking { outline: 2px solid var(--beam); outline-offset: 2px }

.far-end, .far-end:hover { outline: 2px dashed var(--path); outline-offset: -1px }
.far-end:focus { outline-style: solid }

.knob {
  --beside: calc(100% + 2px);

  position: absolute;
  z-index: 2;
  display: grid;
  place-items: center;
  inset: calc(50% - 12px) auto auto calc(50% - 12px);
  width: 24px;
  height: 24px;
  border-radius: 50%;
  background: var(--path);
  box-shadow: 0 0 0 1px var(--well);
  color: var(--night);
}

.knob[data-side="left"] { left: auto; right: var(--beside) }
.knob[data-side="right"] { left: var(--beside) }
.knob[data-side="above"] { top: auto; bottom: var(--beside) }
.knob[data-side="below"] { top: var(--beside) }
.far-end:focus .knob { box-shadow: 0 0 0 1px var(--well), 0 0 0 3px #fff }

.tag {
  display: none;
  position: absolute;
  z-index: 1;
  bottom: calc(100% + 7px);
  left: 50%;
  translate: -50%;
  padding: 1px 5px;
  border-radius: 3px;
  background: #fff;
  color: var(--night);
  font: bold 0.7rem var(--font-pixel);
  white-space: nowrap;
  pointer-events: none;
}

.tag-below .tag { top: calc(100% + 7px); bottom: auto }
.handle:hover .tag, .selected .tag, .checking .tag { display: block }
.checking .tag { background: var(--beam) }
