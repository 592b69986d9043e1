import icons { Icon }
import widgets/tooltips
import ./views/chart { Chart }
import ./views/close_up { CloseUp }
import ./views/filmstrip { Filmstrip }
import ./views/screen { Screen }
import ./views/settings { Settings }
import ./views/slots { Slots }
import ./views/sprite_list { SpriteList }
import ./views/transport { Transport }
import ./workbench

view Page() {
  <main class="dark">
    <header class="masthead">
      <hgroup>
        <h1>"Why the Sprites " <span class="flicker">"Flicker"</span></h1>
        <p>
          "The Firefly is an imaginary console. It draws one line at a time, and each line has only a few slots for sprites."
        </p>
      </hgroup>
      <div class="row">
        <button class="ghost" disabled={not workbench.can_undo} on.click={workbench.undo_change()}>
          <Icon name={icons.undo_2}/>"Undo"
        </button>
        <button class="ghost" disabled={not workbench.can_redo} on.click={workbench.redo_change()}>
          <Icon name={icons.redo_2}/>"Redo"
        </button>
      </div>
    </header>
    <Settings/>
    <div class="bench">
      <section class="console" aria-label="The console">
        <Screen/>
        <Transport/>
      </section>
      <SpriteList/>
      <div class="inspector"><Slots/><CloseUp/></div>
    </div>
    <div class="results"><Filmstrip/><Chart/></div>
    <tooltips.Tooltips/>
  </main>
}
