// Chooses how long the selected sprite takes to go along its path and back.
import ../rules/motion { Trip, trips }
import ../workbench

// It's there even when no sprite is selected, so that selecting one moves nothing on the page.
pub view TripControl() {
  <div class="trip" role="group" aria-label="Trip">
    <span class="caption">"Trip"</span>
    <div class="segmented">
      <TripButton trip={none}/>
      for trip in trips { <TripButton trip={trip}/> }
    </div>
    <span class="whose">
      if workbench.selected_sprite is some(sprite) {
        if sprite.path is some(path) {
          "{sprite.name()} goes from " <span class="place">"{sprite.x}, {sprite.y}"</span>
          " to " <span class="place">"{path.x}, {path.y}"</span> " and back."
        } else {
          "{sprite.name()} is still."
        }
      } else {
        "Select a sprite to make it move."
      }
    </span>
  </div>
}

view TripButton(trip: Trip?) {
  live sprite = workbench.selected_sprite
  live is_chosen = @sprite is some(it) and it.path?.trip == trip

  <button
    id={if @is_chosen { some("trip") } else { none }}
    disabled={@sprite is none}
    aria-pressed={@is_chosen}
    on.click={if @sprite is some(it) { workbench.set_trip(it.id, trip) }}
  >
    if trip is some(frames) { "{frames} frames" } else { "Still" }
  </button>
}
