// Gets to the rest of a cycle that's too long to show at once. What's shown follows the present
// frame, so this just goes to the first frame of another page.
import icons { Icon }
import ../playback
import ../rules/stretches { page_size }

pub view Pager(of: Str) {
  live cycle = playback.extent.frames
  live count = @cycle.ceil_div(page_size)
  live present = playback.frame_number / page_size

  fn turn_to(page: Int) { playback.go_to_frame(page.floor_mod(@count) * page_size) }

  if @count > 1 {
    <div class="pager">
      <button class="icon" aria-label="Earlier {of}" on.click={turn_to(@present - 1)}>
        <Icon name={icons.chevron_left}/>
      </button>
      <select aria-label="Frames in the {of}" value={@present} on.change={turn_to(value)}>
        for page in 0..@count {
          <option value={page}>
            "Frames {page * page_size + 1}–{min((page + 1) * page_size, @cycle)}"
          </option>
        }
      </select>
      <button class="icon" aria-label="Later {of}" on.click={turn_to(@present + 1)}>
        <Icon name={icons.chevron_right}/>
      </button>
    </div>
  }
}
