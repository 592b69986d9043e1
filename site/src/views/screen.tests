import test_tabs { BrowserTab, css, open_tab, role, wait }
import ../helpers { click_pixel, lost_rows, open_scene, pixel, readings, with_trip }
import ../model { model_film }

with test_tabs

const lime = (155, 224, 90)
const indigo = (59, 50, 112)
const black = (20, 12, 36)

test "the picture has the rows that got slots, and the backdrop in place of the rest" {
  tab = open_tab("/")

  // The same pixel of Slime B, which is second on its line, and of Slime F, which is fifth.
  expect pixel(tab, 19 + 6, 62) == lime
  expect pixel(tab, 104 + 6, 62) == indigo
  tab.click("5 slots")
  expect pixel(tab, 104 + 6, 62) == lime
}

test "a sprite against the right edge shows in the last column" {
  tab = open_tab("/")
  tab.focus("Bat K at 104, 22")
  for key in ["shift+right", "right", "right"] { tab.press(key) }

  expect tab.is_focused("Bat K at 114, 22") and pixel(tab, 127, 23) == black
}

// A canvas's pixels read the same if a style crops it, but then a click can't get to them.
test "no edge of the picture is cropped, on a phone or a laptop" {
  tab = open_tab("/")
  tab.resize(each(360, 1280), 800)
  expect tab.bounding_box(css(".glass canvas")) == tab.bounding_box(css("#handles"))
  for (x, line) in [(0, 0), (127, 0), (0, 79), (127, 79)] {
    click_pixel(tab, x, line)
    expect readings(tab)[1] == "Line {line}" and tab.has_text(css(".narration"), "Pixel {x}:")
  }
}

test "the eye sees a sprite that's drawn every other frame at half strength" {
  tab = open_tab("/")
  tab.click("Invaders")
  expect pixel(tab, 12, 17) == lime
  tab.click("Next frame")
  expect pixel(tab, 12, 17) == black
  tab.click("What the eye sees")
  expect pixel(tab, 12, 17) == (87, 118, 63)
  expect pixel(tab, 63, 17) == black

  // An outline belongs to one frame, so there are none over a blend.
  expect tab.count(css(".glass .outlined-rows")) == 0
}

// Rotating draws Alien A in frames 1, 6, 7 and 8, Alien D in frames 2 to 4, and Alien G in 5 to 7.
test "the eye sees every frame of a long cycle, whichever one the beam is in" {
  tab = open_tab("/")
  tab.click("Invaders")
  tab.click("Rotate")
  tab.click("Go to frame 4")
  tab.click("What the eye sees")
  four_eighths = (87, 118, 63)
  three_eighths = (70, 91, 56)
  expect pixel(tab, 12, 17) == four_eighths
  expect pixel(tab, 63, 17) == three_eighths and pixel(tab, 114, 17) == three_eighths
}

test "the eye sees as many frames as the order takes to repeat, going round the cycle" {
  scene = with_trip(:cave, 0, 16)
  film = model_film(scene)
  tab = open_scene(scene)
  tab.click("Go to frame 3")
  tab.click("What the eye sees")
  expect tab.texts(css(".blend")) == ["Frames 139 to 144 and 1 to 3, blended together."]

  // The knight's plume and helmet pass through this column.
  for line in 36..66 {
    colors = (film[138..] + film[..3]).map(frame => frame.color(13, line))
    expect pixel(tab, 13, line)
      == (
        colors.sum(color => Int(color.r)) / 9,
        colors.sum(color => Int(color.g)) / 9,
        colors.sum(color => Int(color.b)) / 9,
      )
  }
}

test "with a fixed order, the eye sees a moving sprite only where it is now" {
  tab = open_scene(with_trip(:meadow, 0, 8))
  tab.click("Go to frame 5")
  whole = [pixel(tab, 14, 36), pixel(tab, 14, 52)]
  tab.click("What the eye sees")
  expect [pixel(tab, 14, 36), pixel(tab, 14, 52)] == whole and whole[0] == (224, 67, 79)
  expect tab.texts(css(".blend")) == ["Just this frame, since the order never changes."]
}

test describe_blend {
  [1, 0], 2, false    => "Every frame of the cycle, blended together."
  [2, 3, 4], 8, false => "Frames 3 to 5, blended together."
  [7, 0], 8, false    => "Frames 8 and 1, blended together."
  [7, 0], 8, true     => "The last 2 frames, blended together."
}

test "at speed, the count of lost rows and the bars are still those of the picture" {
  tab = open_scene(with_trip(:meadow, 0, 8))
  tab.type("Frame rate", "10 a second")
  tab.click("Play frames")
  wait(260ms)
  expect readings(tab)[2] == "Frame 3 of 8" and lost_rows(tab) == 10
  expect tab.count(css(`.demand .kept[y="44"]`)) == 1
}

test "the outlines cover the lost rows, and can be turned off" {
  tab = open_tab("/")
  expect tab.count(css(".glass .outlined-rows")) == 3

  // Mushroom E loses lines 56 to 59. Its row on line 56 is 10 pixels wide, and the others are 12.
  path = tab.attribute(css(`.glass .outlined-rows[data-sprite="4"] .inside`), "d") else ""
  expect path.starts_with("M84 56h") and path.ends_with("M94 59h1v1h-1z")
  expect path.bytes.count(byte => byte == 'M') == 46

  // Those rows are 10, 12, 12 and 12 wide, so their edge runs for 12 + 4 + 12 + 4 pixels.
  edge = tab.attribute(css(`.glass .outlined-rows[data-sprite="4"] .edge`), "d") else ""
  expect edge.bytes.count(byte => byte == 'M') == 32
  tab.click("Outline the lost rows")
  expect tab.count(css(".glass .outlined-rows")) == 0
}

// The ids of the sprites that have an outline on the screen.
fn outlined(tab: BrowserTab) -> List<Int> {
  ids = List.filled_by(8, id => id)
  ids.filter(id => tab.count(css(".glass .outlined-rows[data-sprite='{id}']")) == 1)
}

test "in a later frame the outlines move to the sprites that its picture leaves out" {
  tab = open_tab("/")
  tab.click("Invaders")
  expect outlined(tab) == [3, 4, 5, 6] and pixel(tab, 114, 17) == black
  tab.click("Next frame")
  expect outlined(tab) == [0, 1, 2, 3] and pixel(tab, 114, 17) == lime
}

test "the bars beside the picture count each line's sprites" {
  tab = open_tab("/")
  expect tab.is_visible(role(:img, "Too many sprites on 14 lines"))
  expect tab.attribute(css(`.demand .kept[y="58"]`), "width") == "4"
  expect tab.attribute(css(`.demand .lost[y="58"]`), "width") == "2"
  expect tab.attribute(css(`.demand .lost[y="60"]`), "width") == "1"
  expect tab.attribute(css(`.demand .kept[y="52"]`), "width") == "2"
  expect tab.count(css(`.demand .lost[y="55"]`)) == 0
  tab.click("2 slots")
  expect tab.attribute(css(".demand .limit"), "d") == "M2 0V80"
}

test "the beam's marks surround the pixel that was clicked" {
  tab = open_tab("/")
  click_pixel(tab, 40, 10)
  expect tab.attribute(css(".beam-line"), "d") == "M0 10H128M0 11H128"
  expect tab.count(css(`.beam-pixel[x="39.75"][y="9.75"]`)) == 1
  expect tab.attribute(css(".demand .current"), "y") == "10"
}
