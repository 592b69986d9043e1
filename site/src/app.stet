import ./views/bitmap { Bitmap }
import ./views/settings { Settings }
import ./workbench

view Page() {
  live frame = workbench.film.frames[0]

  <main class="dark">
    <header class="masthead">
      <hgroup>
        <h1>"Why the Sprites " <span class="flicker">"Flicker"</span></h1>
        <p>
          "The Firefly is an imaginary console. It draws one line at a time, and each line has only a few slots for sprites."
        </p>
      </hgroup>
    </header>
    <Settings/>
    <Bitmap frames={[@frame]} label="The console's picture"/>
    <p class="lost-rows">"{@frame.lost_rows().with_noun("row", "rows")} lost in this frame"</p>
  </main>
}
