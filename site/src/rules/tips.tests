import ./cast { Kind }
import ./console { Column, Line }
import ./examples { example }
import ./motion { Trip }

fn first_tip_of(scene_id: SceneId) -> Text { tip_for(example(scene_id).scene) }

expect first_tip_of(:meadow)
  == "Drag a sprite out of the crowd to see who comes back. Or choose Rotate, and play the frames."

expect first_tip_of(:cave)
  == "A big boss is many small sprites. Pin the first two, and its head stays whole."

expect first_tip_of(:space)
  == "Flipping the list is cheap, but it never helps the middle. Can Rotate do better?"

// What can be done to sprite G, or to the sprites round it.
type Edit =
  | swap(Kind)
  | trip(Trip?)
  | move(Column, Line)
  | far_end(Column, Line)
  | level(Column)
  | remove
  | remove_first
  | add(Kind)
  | reverse_list

const letter_g = 6

fn apply(edit scene: Scene, step: Edit) {
  match step {
    :swap(kind) => scene.edit_sprite(letter_g, sprite => sprite.with_kind(kind))
    :trip(trip) => scene.edit_sprite(letter_g, sprite => sprite.with_trip(trip))
    :move(x, y) => scene.edit_sprite(letter_g, sprite => sprite.moved_to(:home, x, y))
    :far_end(x, y) => scene.edit_sprite(letter_g, sprite => sprite.moved_to(:far, x, y))
    :level(x) => if scene.sprite(letter_g) is some(it) {
      scene.edit_sprite(letter_g, sprite => sprite.moved_to(:far, x, it.y))
    }
    :remove => scene.remove(letter_g)
    :remove_first => if scene.sprites.first()?.id is some(id) { scene.remove(id) }
    :add(kind) => _ = scene.add(kind, 40)
    :reverse_list => scene.sprites = scene.sprites.reversed()
  }
}

// What someone sees who plays the frames: the name of G, if it's ever above where it began.
fn seen_to_float(scene: Scene) -> Text? {
  start = try scene.order(0).first_where(sprite => sprite.name().ends_with(" G"))
  for frame in 0..scene.cycle() {
    if scene.order(frame).any(it => it.id == start.id and it.y < start.y) { return start.name() }
  }

  none
}

test "Haunted hall's tip says that G floats up just when the frames show it" (steps: List<Edit>) {
  bubble = "A bubble hides almost nothing, yet takes a whole slot."
  var scene = example(:hall).scene
  for step in steps {
    apply(edit scene, step)
    expect tip_for(scene) == match seen_to_float(scene) {
      some(name) => "{bubble} Play the frames, and {name} floats up."
      none => bubble
    }
  }
}

test "the other tips never change" (steps: List<Edit>) {
  var scene = example(each(SceneId.meadow, :cave, :space)).scene
  for step in steps {
    apply(edit scene, step)
    expect tip_for(scene) == first_tip_of(scene.id)
  }
}

test "no tip is longer than the one that room is kept for" (steps: List<Edit>) {
  var scene = example(each(SceneId.all)).scene
  for step in steps {
    apply(edit scene, step)
    expect tip_for(scene).size <= longest_tip(scene.id).size
  }
}

test "no more room is kept than the longest tip needs" {
  var scene = example(each(SceneId.all)).scene
  apply(edit scene, :swap(:mushroom))
  expect longest_tip(scene.id) == tip_for(scene)
}
