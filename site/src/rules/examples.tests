test "nothing moves in any example but Haunted hall" {
  expect example(each(SceneId.meadow, :cave, :space)).scene.sprites.all(it => it.path is none)
}
