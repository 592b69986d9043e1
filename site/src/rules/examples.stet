// What each of the four scenes starts as. Each was arranged to show one thing, which tips.stet
// points out.
import ./cast { Kind }
import ./console { Column, Line }
import ./priority { Priority }
import ./scene { Scene, SceneId }
import ./sprite { Sprite, SpriteId }

// `line` and `x` are a pixel that's worth a close look, and the beam starts there.
pub data Example { scene: Scene, line: Line, x: Column }

pub fn example(scene_id: SceneId) -> Example {
  match scene_id {
    :meadow => parade()
    :cave => dragon()
    :space => invaders()
    :hall => haunted_hall()
  }
}

// Haunted hall's Ghost G, and any sprite that later has its letter.
pub const floater: SpriteId = 6

fn parade() -> Example {
  sprites = line_up([
    (:knight, 10, 52), (:slime, 19, 56), (:mushroom, 44, 54), (:slime, 63, 50),
    (:mushroom, 83, 54), (:slime, 104, 56), (:coin, 30, 24), (:coin, 42, 20), (:coin, 54, 24),
    (:bat, 72, 20), (:bat, 104, 22),
  ])
  Example {
    scene: Scene { id: :meadow, sprites, limit: 4, priority: Priority {} },
    line: 58,
    x: 21,
  }
}

fn dragon() -> Example {
  sprites = line_up([
    (:knight, 8, 52), (:dragon, 52, 33), (:coil, 65, 39), (:coil, 75, 43), (:coil, 85, 41),
    (:coil, 95, 36), (:coil, 105, 38), (:coil, 115, 44), (:fireball, 39, 42), (:fireball, 25, 49),
  ])
  Example {
    scene: Scene {
      id: :cave,
      sprites,
      limit: 4,
      priority: Priority { method: :rotate, pinned: 1 },
    },
    line: 45,
    x: 76,
  }
}

fn invaders() -> Example {
  sprites = line_up([
    (:alien, 7, 14), (:alien, 24, 14), (:alien, 41, 14), (:alien, 58, 14), (:alien, 75, 14),
    (:alien, 92, 14), (:alien, 109, 14), (:rocket, 58, 54),
  ])
  Example {
    scene: Scene { id: :space, sprites, limit: 3, priority: Priority { method: :flip } },
    line: 19,
    x: 44,
  }
}

fn haunted_hall() -> Example {
  sprites = line_up([
    (:bubble, 14, 42), (:coin, 18, 46), (:ghost, 53, 44), (:knight, 60, 52), (:bubble, 98, 40),
    (:coin, 102, 44), (:ghost, 78, 36),
  ])
  var scene = Scene { id: :hall, sprites, limit: 4, priority: Priority {} }
  scene.edit_sprite(floater, sprite => sprite.with_trip(16).moved_to(:far, 78, 20))
  Example { scene, line: 49, x: 21 }
}

fn line_up(places: [(Kind, Int, Int)]) -> List<Sprite> {
  var sprites = List<Sprite>()
  for id, (kind, x, y) in places { sprites.push(Sprite(id, kind, x, y)) }

  sprites
}
