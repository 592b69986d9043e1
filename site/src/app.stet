import widgets/tooltips
import ./commands
import ./views/chart { Chart }
import ./views/close_up { CloseUp }
import ./views/filmstrip { Filmstrip }
import ./views/masthead { Masthead }
import ./views/primer { Primer }
import ./views/screen { Screen }
import ./views/settings { Settings }
import ./views/slots { Slots }
import ./views/sprite_list { SpriteList }
import ./views/transport { Transport }
import ./views/unread_notice { UnreadNotice }
import ./workbench

view Page() {
  <main class="dark" on.keydown={commands.press(event)}>
    <Masthead/>
    <Settings/>
    <div class="bench">
      <section class="console" aria-label="The console">
        <Screen/>
        <Transport/>
      </section>
      <SpriteList/>
      <div class="inspector"><Slots/><CloseUp/></div>
    </div>
    <div class="results"><Filmstrip/><Chart/></div>
    <Primer/>
    if workbench.is_standing_in { <UnreadNotice/> }
    <tooltips.Tooltips/>
  </main>
}
