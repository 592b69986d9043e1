// The backgrounds. Each is a rule for a pixel's color, which is run when the page is built.
import ./console { Color, ScreenPixels, screen_height, screen_width }

pub const meadow = paint(meadow_at)
pub const cave = paint(cave_at)
pub const space = paint(space_at)
pub const hall = paint(hall_at)

fn paint(color_at: fn(Int, Int) -> Color) -> ScreenPixels {
  List.filled_by(screen_height, y => List.filled_by(screen_width, x => color_at(x, y)))
}

// This is the first line of the ground, in the backdrops that have any.
const ground = 66

fn meadow_at(x: Int, y: Int) -> Color {
  if y >= ground + 3 + noise(x, 0) % 2 {
    return if noise(x, y) % 13 == 0 { :black } else { :brown }
  }

  if y >= ground {
    return if y == ground and noise(x, y) % 4 > 0 { :lime } else { :green }
  }

  if y >= 47 - zigzag(x + 9, 46) / 3 - zigzag(x, 14) / 3 { return :indigo }
  if is_in_disc(x - 92, y - 38, 11) { return :yellow }
  if y < 14 and noise(x, y) % 71 == 0 { return :white }
  fade([:navy, :indigo, :violet, :pink, :orange], x, y, 44)
}

fn cave_at(x: Int, y: Int) -> Color {
  if y >= ground {
    if x < 34 - (y - ground) / 2 {
      return if y == ground { :gray } else { fade([:indigo, :navy], x, y - ground, 12) }
    }

    if y > ground + zigzag(x, 12) / 3 { return fade([:yellow, :orange, :red], x, y - ground, 12) }
  }

  if y < 2 * zigzag(x, 10) + zigzag(x + 7, 38) / 2 - 3 { return :black }
  if zigzag(x + 20, 52) < 3 + (y - 34).abs() / 6 { return :navy }
  fade([:navy, :indigo, :indigo, :violet], x, y, 70)
}

fn space_at(x: Int, y: Int) -> Color {
  if is_in_disc(x - 64, y - 200, 130) {
    if not is_in_disc(x - 64, y - 200, 129) { return :cyan }
    return if (zigzag(x + 3 * y, 44) + zigzag(x, 14) + y) % 19 < 7 { :green } else { :blue }
  }

  if is_in_disc(x - 108, y - 46, 7) {
    return if is_in_disc(x - 105, y - 44, 7) { :gray } else { :indigo }
  }

  if noise(x, y) % 89 == 0 {
    return if noise(y, x) % 3 == 0 { :white } else { :violet }
  }

  fade([:black, :black, :navy, :indigo], x, y, 78)
}

fn hall_at(x: Int, y: Int) -> Color {
  if y >= ground {
    return if (x / 8 + (y - ground) / 5) % 2 == 0 { :violet } else { :indigo }
  }

  // There are three arched windows, and the moon is in the middle one.
  across = x % 42 - 22
  if is_in_disc(across, min(y - 15, 0), 8) and y < 32 {
    if across == 0 or y == 19 { return :black }
    return if is_in_disc(x - 67, y - 14, 3) { :yellow } else { fade([:indigo, :blue], x, y, 34) }
  }

  if is_in_disc(across, min(y - 15, 0), 9) and y < 34 { return :gray }
  if y % 6 == 5 or (x + y / 6 * 7) % 14 == 0 { :black } else { :navy }
}

const dither = [[0, 8, 2, 10], [12, 4, 14, 6], [3, 11, 1, 9], [15, 7, 13, 5]]

// Goes through the colors from the top down, over `height` lines, and mixes them by dithering.
fn fade(colors: [Color], x: Int, y: Int, height: Int) -> Color {
  sixteenths = y * 16 * (colors.size - 1) / height + dither[y % 4][x % 4]
  colors[min(sixteenths / 16, colors.size - 1)]
}

// Rises from 0 to half the period, and falls again.
fn zigzag(x: Int, period: Int) -> Int { min(x % period, period - x % period) }

fn is_in_disc(x: Int, y: Int, radius: Int) -> Bool { x * x + y * y < radius * (radius + 1) }

// A number that looks random, and is always the same for a pixel.
fn noise(x: Int, y: Int) -> Int {
  mixed = (x * 7919 + y * 104_729 + 13) % 65_521
  mixed * mixed % 65_519
}
