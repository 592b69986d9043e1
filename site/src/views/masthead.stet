// The page's title, and the buttons beside it.
import icons { Icon }
import widgets/dialog
import widgets/shortcuts
import ../commands
import ../playback
import ../workbench

pub view Masthead() {
  <header class="masthead">
    <hgroup>
      <h1>"Why the Sprites " <span class="flicker">"Flicker"</span></h1>
      <p>
        "The Firefly is an imaginary console. It draws one line at a time, and each line has only a few slots for sprites."
      </p>
    </hgroup>
    <div class="row">
      <button class="ghost" disabled={not workbench.can_undo} on.click={workbench.undo_change()}>
        <Icon name={icons.undo_2}/>"Undo"
      </button>
      <button class="ghost" disabled={not workbench.can_redo} on.click={workbench.redo_change()}>
        <Icon name={icons.redo_2}/>"Redo"
      </button>
      <button
        class="ghost"
        disabled={not workbench.can_start_over}
        on.click={playback.start_over()}
      >
        <Icon name={icons.rotate_ccw}/>"Start over"
      </button>
      <button class="ghost wide-only" on.click={commands.show_help(true)}>
        <Icon name={icons.keyboard}/>"Keys"
      </button>
    </div>
  </header>
  if commands.shows_help { <Help/> }
}

view Help() {
  <dialog.Dialog aria-label="Keyboard shortcuts" on.close={commands.show_help(false)}>
    <h2>"Keyboard shortcuts"</h2>
    <p>
      "Click a sprite, or Tab to it, and the arrow keys move it, along with its path. They move the path's far end in the same way. Shift moves it by eight pixels. Escape cancels a drag."
    </p>
    <shortcuts.Sheet commands={commands.commands}/>
    <footer><button on.click={commands.show_help(false)}>"Close"</button></footer>
  </dialog.Dialog>
}
