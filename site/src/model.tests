// A slow, plain console, for tests to compare the page with. It's written from the brief and the
// README, and takes nothing from the rules but their types, drawings and backdrops.
import ./rules/cast { Kind }
import ./rules/console { Color }
import ./rules/motion { SpritePath }
import ./rules/scene { Scene }
import ./rules/sprite { Sprite }

// The sprites in `order` are at this frame's places, and those in `scene` are at home.
pub data ModelFrame { scene: Scene, order: List<Sprite> }

// Plays the game, until the list is back as it was and every sprite has finished a trip.
pub fn model_film(scene: Scene) -> List<ModelFrame> {
  orders = model_orders(scene)
  var frames = List<ModelFrame>()
  loop {
    order = orders[frames.size % orders.size].map(sprite => {
      places = model_places(sprite)
      places[frames.size % places.size]
    })

    frames.push(ModelFrame { scene, order })
    if frames.size % orders.size == 0
        and scene.sprites.all(sprite => frames.size % (sprite.path?.trip else 1) == 0) {
      return frames
    }
  }
}

// This frame and those before it, until an order would come up again.
pub fn model_eye(film: [ModelFrame], number: Int) -> List<ModelFrame> {
  count = model_orders(film[0].scene).size
  List.filled_by(count, back => film[(number - back).floor_mod(film.size)])
}

// Rearranges the list as a game would after each frame, until it's back as it was.
fn model_orders(scene: Scene) -> List<List<Sprite>> {
  pinned = min(scene.priority.pinned, scene.sprites.size)
  var orders = List<List<Sprite>>(), others = scene.sprites[pinned..].list()
  loop {
    orders.push(scene.sprites[..pinned] + others)
    match scene.priority.method {
      :fixed => {}
      :flip => others.reverse()
      :rotate => for _ in 0..scene.priority.stride {
        if not others.is_empty() { others = others[1..] + others[..1] }
      }
    }

    if others == scene.sprites[pinned..] { return orders }
  }
}

// The sprite in each frame of one trip, out and then back the same way.
fn model_places(sprite: Sprite) -> List<Sprite> {
  far = sprite.path else return [sprite]
  half = far.trip / 2
  out = List.filled_by(half + 1, k => {
    (x, y) = (walk(sprite.x, far.x, k, half), walk(sprite.y, far.y, k, half))
    Sprite { id: sprite.id, kind: sprite.kind, x, y }
  })

  out + out[1..half].reversed()
}

// Goes from home a pixel at a time, for as long as that's within k ÷ half of the way.
fn walk(home: Int, far: Int, k: Int, half: Int) -> Int {
  var pixels = 0
  while (pixels + 1) * half <= k * (far - home).abs() { pixels += 1 }

  if far < home { home - pixels } else { home + pixels }
}

// Stands the new picture on the old one's last line, at each end.
pub fn model_swap(sprite: Sprite, kind: Kind) -> Sprite {
  below_top = lines_of(sprite).size - 1
  (x, y) = stand(kind, sprite.x, sprite.y + below_top)
  path = sprite.path.map(far => {
    (far_x, far_y) = stand(kind, far.x, far.y + below_top)
    SpritePath { trip: far.trip, x: far_x, y: far_y }
  })

  Sprite { id: sprite.id, kind, x, y, path }
}

// Pushes the picture a pixel at a time until it's all on the screen, and gives its top left corner.
fn stand(kind: Kind, left: Int, last_line: Int) -> (Int, Int) {
  var x = left, y = last_line - (kind.art().rows.size - 1)
  while x + kind.art().width > 128 { x -= 1 }

  while y < 0 { y += 1 }

  (x, y)
}

pub fn lines_of(sprite: Sprite) -> List<Int> {
  List.filled_by(sprite.kind.art().rows.size, down => sprite.y + down)
}

pub fn drawing_at(sprite: Sprite, x: Int, line: Int) -> Color? {
  row = try sprite.kind.art().rows.get(line - sprite.y)
  try row.get(x - sprite.x)
}

// The frame as far as a search gets by checking `count` sprites.
pub fn ModelFrame.first(self, count: Int) -> ModelFrame {
  ModelFrame { scene: @scene, order: @order.first_items(count) }
}

pub fn ModelFrame.kept(self, line: Int) -> List<Sprite> {
  @order.filter(sprite => lines_of(sprite).has(line)).first_items(@scene.limit)
}

pub fn ModelFrame.dropped(self, line: Int) -> List<Sprite> {
  @order.filter(sprite => lines_of(sprite).has(line) and not @kept(line).has(sprite))
}

pub fn ModelFrame.lost(self, sprite: Sprite) -> List<Int> {
  lines_of(sprite).filter(line => not @kept(line).has(sprite))
}

pub fn ModelFrame.lost_rows(self) -> Int { @order.sum(sprite => @lost(sprite).size) }

pub fn ModelFrame.placed(self, sprite: Sprite) -> Sprite {
  @order.first_where(other => other.id == sprite.id) else panic("every sprite is in every frame")
}

pub fn ModelFrame.own_rows_lost(self, sprite: Sprite) -> List<Int> {
  placed = @placed(sprite)
  @lost(placed).map(line => line - placed.y)
}

// Waits for each row from each frame. It's none if the wait for some row never ends.
pub fn model_gap(film: [ModelFrame], sprite: Sprite) -> Int? {
  lost = film.map(frame => frame.own_rows_lost(sprite))
  var longest = 0
  for start, rows in lost {
    for row in rows {
      var wait = 0
      while lost[(start + wait) % lost.size].has(row) {
        wait += 1
        if wait > lost.size { return none }
      }

      longest = max(longest, wait)
    }
  }

  longest
}

// Paints the slots over the backdrop, from the back to the front.
pub fn ModelFrame.color(self, x: Int, line: Int) -> Color {
  var color = @scene.backdrop()[line][x]
  for sprite in @kept(line).reversed() { color = drawing_at(sprite, x, line) else color }

  color
}
