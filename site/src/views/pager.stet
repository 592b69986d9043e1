// Gets to the rest of a cycle that's too long to show at once. What's shown follows the present
// frame, so this just goes to the first frame of another page.
import icons { Icon }
import ../playback
import ../rules/stretches { pages_of }

pub view Pager(of: Str) {
  live pages = pages_of(playback.extent.frames)
  live present = @pages.find(playback.page) else panic("every frame is on a page")

  fn turn_to(at: Int) { playback.go_to_frame(@pages[at.floor_mod(@pages.size)][0]) }

  if @pages.size > 1 {
    <div class="pager">
      <button class="icon" aria-label="Earlier {of}" on.click={turn_to(@present - 1)}>
        <Icon name={icons.chevron_left}/>
      </button>
      <select aria-label="Frames in the {of}" value={@present} on.change={turn_to(value)}>
        for at, page in @pages key at {
          <option value={at}>"Frames {page[0] + 1}–{page[0] + page.size}"</option>
        }
      </select>
      <button class="icon" aria-label="Later {of}" on.click={turn_to(@present + 1)}>
        <Icon name={icons.chevron_right}/>
      </button>
    </div>
  }
}
