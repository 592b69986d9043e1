// The bar of choices above the console.
import icons { Icon }
import ../playback
import ../rules/console { Limit, max_slots }
import ../rules/priority { Method, Priority }
import ../rules/scene { SceneId }
import ../rules/tips { longest_tip, tip_for }
import ../workbench

pub view Settings() {
  live scene = workbench.scene

  <div class="settings">
    <Choice label="Scene">
      for scene_id in SceneId.all {
        <button aria-pressed={@scene.id == scene_id} on.click={playback.open(scene_id)}>
          {scene_id.label}
        </button>
      }
    </Choice>
    <Choice label="Slots per line">
      for limit in 1..=max_slots {
        <button
          aria-label={limit.with_noun("slot", "slots")}
          aria-pressed={@scene.limit == limit}
          on.click={workbench.set_limit(limit)}
        >
          "{limit}"
        </button>
      }
    </Choice>
    <Choice label="Order between frames">
      for method in Method.all {
        <button
          aria-pressed={@scene.priority.method == method}
          on.click={workbench.set_method(method)}
        >
          {method.label}
        </button>
      }
    </Choice>
    <Tuning priority={@scene.priority} sprite_count={@scene.sprites.size}/>
    <p class="tip">
      <Icon name={icons.lightbulb}/>
      <span class="room" data-longest={longest_tip(@scene.id)}>
        <span>{tip_for(@scene)}</span>
      </span>
    </p>
  </div>
}

view Choice(label: Str, children: view()) {
  <div class="setting" role="group" aria-label={label}>
    <span class="caption">{label}</span>
    <div class="segmented">children()</div>
  </div>
}

// Each menu goes on offering its present value, even if the list has since become too short for it.
view Tuning(priority: Priority, sprite_count: Int) {
  <label class="setting">
    <span class="caption">"Rotate by"</span>
    <select
      disabled={priority.method != :rotate}
      value={priority.stride}
      on.change={workbench.set_stride(value)}
    >
      for stride in 1..=max(sprite_count - 1, priority.stride) {
        <option value={stride}>{stride.with_noun("place", "places")}</option>
      }
    </select>
  </label>
  <label class="setting">
    <span class="caption">"Pin to the front"</span>
    <select
      disabled={priority.method == :fixed}
      value={priority.pinned}
      on.change={workbench.set_pinned(value)}
    >
      <option value="0">"No sprites"</option>
      for pinned in 1..=max(sprite_count, priority.pinned) {
        <option value={pinned}>
          if pinned == 1 { "The first sprite" } else { "The first {pinned}" }
        </option>
      }
    </select>
  </label>
}
