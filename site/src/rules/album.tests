import json

fn with_one_slot(setting: Setting) -> Scene { Scene { ..example(setting).scene, limit: 1 } }

test "an album keeps one scene for each setting, and reads back" (visits: List<Setting>) {
  var album = Album()
  for setting in visits { album.put(with_one_slot(setting)) }

  for setting in Setting.all {
    album.turn_to(setting)
    expect album.open.value
      == if visits.has(setting) { with_one_slot(setting) } else { example(setting).scene }
  }

  expect album.others.size == Setting.all.size - 1
  expect json.try_decode<Album>(json.encode(album)) == album
}

test "a scene that was saved alone is the open one, and can still be read alone" {
  saved = `{"setting":"cave","sprites":[{"id":3,"kind":"bat","x":5,"y":7}],"limit":2,"priority":{"method":"flip","stride":1,"pinned":0}}`
  album = json.decode<Album>(saved)
  expect album.others == [] and json.encode(album.open.value) == saved
  expect json.decode<Scene>(json.encode(album)) == album.open.value
}
