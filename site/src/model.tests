// A slow, plain console, for tests to compare the page with. It's written from the brief and the
// README, and takes nothing from the rules but their types, drawings and backdrops.
import ./rules/console { Color }
import ./rules/scene { Scene }
import ./rules/sprite { Sprite }

pub data ModelFrame { scene: Scene, order: List<Sprite> }

// Rearranges the list as a game would after each frame, until it's back as it was.
pub fn model_film(scene: Scene) -> List<ModelFrame> {
  pinned = min(scene.priority.pinned, scene.sprites.size)
  var frames = List<ModelFrame>(), others = scene.sprites[pinned..].list()
  loop {
    frames.push(ModelFrame { scene, order: scene.sprites[..pinned] + others })
    match scene.priority.method {
      :fixed => {}
      :flip => others.reverse()
      :rotate => for _ in 0..scene.priority.stride {
        if not others.is_empty() { others = others[1..] + others[..1] }
      }
    }

    if others == scene.sprites[pinned..] { return frames }
  }
}

pub fn lines_of(sprite: Sprite) -> List<Int> {
  List.filled_by(sprite.kind.art().rows.size, down => sprite.y + down)
}

pub fn drawing_at(sprite: Sprite, x: Int, line: Int) -> Color? {
  row = try sprite.kind.art().rows.get(line - sprite.y)
  try row.get(x - sprite.x)
}

// The frame as far as a search gets by checking `count` sprites.
pub fn ModelFrame.first(self, count: Int) -> ModelFrame {
  ModelFrame { scene: @scene, order: @order.first_items(count) }
}

pub fn ModelFrame.kept(self, line: Int) -> List<Sprite> {
  @order.filter(sprite => lines_of(sprite).has(line)).first_items(@scene.limit)
}

pub fn ModelFrame.dropped(self, line: Int) -> List<Sprite> {
  @order.filter(sprite => lines_of(sprite).has(line) and not @kept(line).has(sprite))
}

pub fn ModelFrame.lost(self, sprite: Sprite) -> List<Int> {
  lines_of(sprite).filter(line => not @kept(line).has(sprite))
}

// Paints the slots over the backdrop, from the back to the front.
pub fn ModelFrame.color(self, x: Int, line: Int) -> Color {
  var color = @scene.setting.backdrop()[line][x]
  for sprite in @kept(line).reversed() { color = drawing_at(sprite, x, line) else color }

  color
}
