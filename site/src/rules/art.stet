// A sprite's picture.
import ./console { Color }

pub const max_art_size = 16

// A pixel that's none is transparent. Every row has something to see, so a row that's lost always
// means that something is missing from the picture.
pub data Art { width: Int, rows: List<List<Color?>> }
  where 1 <= width <= max_art_size
    and 1 <= rows.size <= max_art_size
    and rows.all(row => row.size == width and row.any(pixel => pixel is not none))

// Reads a drawing that has a color's letter for each pixel, or a dot for a transparent one.
pub fn Art.parse(drawing: Str) -> Art {
  rows = drawing.lines().map(line => line.bytes.map(letter => parse_pixel(letter)))
  Art { width: rows[0].size, rows }
}

fn parse_pixel(letter: u8) -> Color? {
  if letter == '.' { return none }
  Color.all.first_where(color => color.letter == letter) else panic("no color has that letter")
}

expect Art.parse("r.\n.w").rows == [[some(Color.red), none], [none, some(Color.white)]]

test "no two colors have the same letter" {
  expect Set.of(Color.all.map(color => color.letter)).size == Color.all.size
}
