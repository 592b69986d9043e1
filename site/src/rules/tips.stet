// What each scene suggests trying.
import ./examples { floater }
import ./scene { Scene, SceneId }
import ./sprite { Sprite }

pub fn tip_for(scene: Scene) -> Text {
  wording(scene.id, scene.sprites.first_where(sprite => sprite.id == floater and sprite.goes_up()))
}

// The most that a scene's tip can come to. No picture has a longer name than the mushroom.
pub fn longest_tip(scene_id: SceneId) -> Text {
  wording(scene_id, Sprite(floater, :mushroom, 0, 0))
}

// `rising` is sprite G, for as long as it goes up.
fn wording(scene_id: SceneId, rising: Sprite?) -> Text {
  match scene_id {
    :meadow =>
      "Drag a sprite out of the crowd to see who comes back. Or choose Rotate, and play the frames."
    :cave => "A big boss is many small sprites. Pin the first two, and its head stays whole."
    :space => "Flipping the list is cheap, but it never helps the middle. Can Rotate do better?"
    :hall => {
      bubble = "A bubble hides almost nothing, yet takes a whole slot."
      sprite = rising else return bubble
      "{bubble} Play the frames, and {sprite.name()} floats up."
    }
  }
}
