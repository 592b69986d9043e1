// A sprite's path: a box at home, and a dot for each frame on the way to the far end.
import ../rules/console { screen_height, screen_width }
import ../rules/motion { SpritePath }
import ../rules/sprite { Sprite }

pub view PathMark(sprite: Sprite, path: SpritePath) {
  <svg class="path-mark" viewBox="0 0 {screen_width} {screen_height}" aria-hidden="true">
    <rect x={sprite.x} y={sprite.y} width={sprite.width()} height={sprite.height()}/>
    <g transform="translate({F64(sprite.width()) / 2.0} {F64(sprite.height()) / 2.0})">
      <path d="M{sprite.x} {sprite.y}L{path.x} {path.y}"/>
      for frame in 0..=path.trip / 2 {
        place = sprite.in_frame(frame)
        <circle cx={place.x} cy={place.y} r="0.5"/>
      }
    </g>
  </svg>
}
