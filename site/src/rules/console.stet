// The fixed facts of the Firefly, an invented console.

pub const screen_width = 128
pub const screen_height = 80
pub const max_sprites = 16
pub const max_slots = 8

pub type Column = Int where 0 <= it < screen_width
pub type Line = Int where 0 <= it < screen_height

// How many sprites can be drawn on one line.
pub type Limit = Int where 1 <= it <= max_slots

// `letter` stands for the color in a sprite's drawing.
pub table Color | letter: u8 | r: u8 | g: u8 | b: u8 {
  black         | 'k'        | 20    | 12    | 36
  navy          | 'n'        | 34    | 32    | 74
  indigo        | 'i'        | 59    | 50    | 112
  violet        | 'v'        | 107   | 74    | 156
  pink          | 'm'        | 200   | 104   | 160
  red           | 'r'        | 224   | 67    | 79
  orange        | 'o'        | 245   | 139   | 76
  yellow        | 'y'        | 255   | 216   | 102
  lime          | 'l'        | 155   | 224   | 90
  green         | 'g'        | 63    | 168   | 90
  pine          | 'p'        | 31    | 94    | 79
  blue          | 'b'        | 63    | 127   | 224
  cyan          | 'c'        | 127   | 227   | 240
  white         | 'w'        | 247   | 243   | 232
  gray          | 's'        | 141   | 147   | 184
  brown         | 'u'        | 110   | 62    | 56
}

// A color for each pixel of the screen, line by line.
pub type ScreenPixels = List<List<Color>>
  where it.size == screen_height and it.all(row => row.size == screen_width)
