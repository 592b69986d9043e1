// The frames of the cycle, and two of them side by side.
import icons { Icon }
import ../playback
import ../rules/comparison { Change, compare }
import ../rules/console { screen_height, screen_width }
import ../rules/frame { Frame }
import ../rules/scene { Scene }
import ../workbench
import ./bitmap { Bitmap }
import ./outlines { Outlines }
import ./pager { Pager }
import ./portrait { Portrait }

pub view Filmstrip() {
  <section class="panel" aria-label="Frame by frame" tabindex="-1">
    <div class="heading"><h2>"Frame by frame"</h2><WorstFrame/></div>
    if playback.extent.frames == 1 {
      <OnlyFrame/>
    } else {
      <p class="hint">{describe_cycle(workbench.scene)}</p>
      <Pager of="thumbnails"/>
      <div class="thumbnails">
        for at, number in playback.page key at { <Thumbnail number={number}/> }
      </div>
      <Comparison/>
    }
  </section>
}

view WorstFrame() {
  live worst = workbench.film.worst()

  <button
    class="small worst"
    disabled={@worst is none}
    on.click={if @worst is some(found) { playback.go_to_frame(found.frame) }}
  >
    <Icon name={icons.crosshair}/>
    "Worst frame: {(@worst?.rows else 0).with_noun("row", "rows")}"
  </button>
}

fn describe_cycle(scene: Scene) -> Text {
  orders = scene.order_cycle()
  if scene.is_still() {
    return "The order repeats every {orders} frames. It changes who loses rows, but never how many are lost."
  }

  order = if orders == 1 {
    "The order never changes."
  } else {
    "The order repeats every {orders}. It changes who loses rows, but never how many a given frame loses."
  }

  "The scene repeats every {scene.cycle()} frames. {order}"
}

view Thumbnail(number: Int) {
  live frame = workbench.film.frame(number)

  <button
    class="plain"
    aria-label="Go to frame {number + 1}"
    aria-pressed={playback.frame_number == number}
    on.click={playback.go_to_frame(number)}
  >
    <Bitmap frames={[@frame]} label="Frame {number + 1}"/>
    <span>"{number + 1}"</span>
  </button>
}

view OnlyFrame() {
  <div class="only-frame">
    <Still frame={playback.frame} label="The only frame"/>
    <div class="stack">
      <p>
        "Nothing moves and the order never changes, so every frame is this one, and nothing flickers. A row that's lost is lost for good."
      </p>
      if workbench.scene.priority.method == :fixed {
        <p class="hint">
          "Flicker is the cure: a game shuffles its list, so that the sprites take turns to vanish."
        </p>
        <button on.click={workbench.set_method(:rotate)}>"Rotate the order"</button>
      } else {
        <p class="hint">
          "To change the order, leave at least two sprites unpinned, and rotate by fewer places than there are of those."
        </p>
      }
    </div>
  </div>
}

view Comparison() {
  // Frames are counted from 1 here, as they're shown, and 0 stands for the previous one.
  var chosen = 0
  live count = workbench.film.size()
  live choice = if @chosen <= @count { @chosen } else { 0 }
  live other = if @choice == 0 {
    playback.beam.previous_frame(playback.extent).frame
  } else {
    @choice - 1
  }

  live before = workbench.film.frame(@other)
  live changes = compare(workbench.film, @other, playback.frame_number)

  <div class="comparison">
    <select aria-label="Compare with" value={@choice} on.change={@chosen = value}>
      <option value="0">"The frame before"</option>
      for number in 1..=@count { <option value={number}>"Frame {number}"</option> }
    </select>
    <strong class="direction">"Frame {@other + 1} → frame {playback.beam.frame + 1}"</strong>
    <Still frame={@before} label="The frame to compare with"/>
    <Still frame={playback.frame} label="The present frame"/>
    <Changes title="Came back" changes={@changes.came_back} class="came-back"/>
    <Changes title="Vanished" changes={@changes.vanished} class="vanished"/>
  </div>
}

view Still(frame: Frame, label: Str) {
  <div class="still">
    <Bitmap frames={[frame]} label={label}/>
    <svg viewBox="0 0 {screen_width} {screen_height}" aria-hidden="true">
      <Outlines frame={frame}/>
    </svg>
  </div>
}

view Changes(title: Str, changes: List<Change>, ...div) {
  <div ...>
    <h3 class="caption">{title}</h3>
    <ul class="changes">
      for change in changes key change.sprite.id {
        <li>
          <Portrait kind={change.sprite.kind}/>
          <span>
            "{change.sprite.name()} " <small>{change.rows.with_noun("row", "rows")}</small>
          </span>
        </li>
      }
      if changes.is_empty() { <li class="hint">"Nothing"</li> }
    </ul>
  </div>
}
