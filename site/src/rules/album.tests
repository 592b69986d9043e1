import json

fn with_one_slot(scene_id: SceneId) -> Scene { Scene { ..example(scene_id).scene, limit: 1 } }

test "an album keeps one of each scene, and reads back" (visits: List<SceneId>) {
  var album = Album()
  for scene_id in visits { album.put(with_one_slot(scene_id)) }

  for scene_id in SceneId.all {
    album.turn_to(scene_id)
    expect album.open.value
      == if visits.has(scene_id) { with_one_slot(scene_id) } else { example(scene_id).scene }
  }

  expect album.others.size == SceneId.all.size - 1
  expect json.try_decode<Album>(json.encode(album)) == album
}

test "a scene that was saved alone is the open one, and can still be read alone" {
  saved = `{"setting":"cave","sprites":[{"id":3,"kind":"bat","x":5,"y":7}],"limit":2,"priority":{"method":"flip","stride":1,"pinned":0}}`
  album = json.decode<Album>(saved)
  expect album.others == [] and json.encode(album.open.value) == saved
  expect json.decode<Scene>(json.encode(album)) == album.open.value
}
