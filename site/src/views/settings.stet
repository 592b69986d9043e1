// The bar of choices above the console.
import ../playback
import ../rules/console { Limit, max_slots }
import ../rules/scene { Setting }
import ../workbench

pub view Settings() {
  <div class="settings">
    <div class="setting" role="group" aria-label="Scene">
      <span class="caption">"Scene"</span>
      <div class="segmented">
        for setting in Setting.all {
          <button
            aria-pressed={workbench.scene.setting == setting}
            on.click={playback.open(setting)}
          >
            {setting.label}
          </button>
        }
      </div>
    </div>
    <div class="setting" role="group" aria-label="Slots per line">
      <span class="caption">"Slots per line"</span>
      <div class="segmented">
        for limit in 1..=max_slots {
          <button
            aria-label={limit.with_noun("slot", "slots")}
            aria-pressed={workbench.scene.limit == limit}
            on.click={workbench.set_limit(limit)}
          >
            "{limit}"
          </button>
        }
      </div>
    </div>
  </div>
}
