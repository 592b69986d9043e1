// All that's saved: the scene that's open, and the others as they were left.
import format { Flat }
import json { Json }
import ./examples { example }
import ./scene { Scene, SceneId }

// `open` is flat, so a Scene that was saved alone reads as an Album, and an Album as its open
// Scene.
pub data Album { open: Flat<Scene>, others: List<Scene> = [] }

pub Album is Json

pub fn Album.new() -> Album { Album { open: Flat(example(:meadow).scene) } }

// This is none for a scene that has never been opened.
fn Album.scene_for(self, scene_id: SceneId) -> Scene? {
  if scene_id == @open.value.id { return @open.value }
  @others.first_where(scene => scene.id == scene_id)
}

// Opens this scene in place of the one that has its id.
pub fn Album.put(edit self, scene: Scene) {
  claim @open.value == scene

  // No other scene is changed, not even the one that was open.
  claim every other: SceneId {
    other == scene.id or @scene_for(other) == old @scene_for(other)
  }

  @others = ([@open.value] + @others).filter(other => other.id != scene.id)
  @open = Flat(scene)
}

pub fn Album.turn_to(edit self, scene_id: SceneId) {
  claim @open.value.id == scene_id

  // Looking at a scene loses nothing.
  claim every kept: SceneId {
    old @scene_for(kept) is none or @scene_for(kept) == old @scene_for(kept)
  }

  @put(@scene_for(scene_id) else example(scene_id).scene)
}
