// The console's rules, for someone who wants them in words.
pub view Primer() {
  <section class="primer" aria-label="How the Firefly works">
    <div>
      <h2>"Why sprites vanish"</h2>
      <p>
        "The Firefly has no memory for a whole picture. Before each line it searches the sprite list, "
        "and copies a row from the first few sprites that it finds there. When the slots are full, "
        "the rest lose that row, however far apart they stand."
      </p>
    </div>
    <div>
      <h2>"Why they flicker"</h2>
      <p>
        "The console doesn't make them flicker. The game does, often on purpose. By changing the order in "
        "each frame it shares out the losses, so an enemy blinks where it would have been invisible. "
        "Losses also come and go as sprites move in and out of a crowd. "
        "The fastest frame rates here flash, as the real thing did."
      </p>
    </div>
    <div>
      <h2>"What counts as lost"</h2>
      <p>
        "A row is lost when it gets no slot. One that has a slot and is covered by another sprite "
        "isn't lost. A transparent pixel never hides anything, but a row that's mostly transparent "
        "still takes a whole slot. Rows are counted from the sprite's top, so one that only moved "
        "isn't lost."
      </p>
    </div>
  </section>
}
