import test_tabs { BrowserTab, css, open_tab, role }
import ../helpers { dive, lost_rows, open_scene, readings, with_trip }

with test_tabs

// Whether a picture of the Invaders scene has the first alien's head.
fn has_first_alien(tab: BrowserTab, label: Str) -> Bool {
  canvas = role(:img, label)
  scale = tab.bounding_box(canvas).width / 128.0
  tab.color_at(canvas, 12.5 * scale, 17.5 * scale).g == 224
}

test "a fixed order has nothing to compare, until it's rotated" {
  tab = open_tab("/")
  expect tab.count(css(".thumbnails button")) == 0
  tab.click("Rotate the order")
  expect tab.count(css(".thumbnails button")) == 11
  tab.click("Go to frame 2")
  expect readings(tab)[2] == "Frame 2 of 11"
  expect tab.texts(css(".thumbnails [aria-pressed=true]")) == ["2"]

  // The knight goes from first to last, and Mushroom E moves up into the slots.
  expect tab.texts(css(".came-back li")) == ["Mushroom E 4 rows", "Slime F 6 rows"]
  expect tab.texts(css(".vanished li")) == ["Knight A 10 rows"]
}

test "rotating by as many places as there are sprites has one frame, and the panel says why" {
  tab = open_tab("/")
  for button in ["Invaders", "Rotate"] { tab.click(button) }

  tab.type("Rotate by", "7 places")
  expect readings(tab)[2] == "Frame 1 of 8"
  tab.click("Remove Rocket H")
  expect tab.value("Rotate by") == "7" and readings(tab)[2] == "Frame 1 of 1"
  expect tab.is_visible("4 sprites have rows that are never drawn.")
  expect not tab.is_visible("Rotate the order")
  expect tab.is_visible(
    "To change the order, leave at least two sprites unpinned, and rotate by fewer places than there are of those."
  )
}

test "each picture shows its own frame" {
  tab = open_tab("/")
  tab.click("Invaders")
  expect has_first_alien(tab, "Frame 1") and not has_first_alien(tab, "Frame 2")
  expect has_first_alien(tab, "The present frame")
  expect not has_first_alien(tab, "The frame to compare with")
  tab.click("Go to frame 2")
  expect not has_first_alien(tab, "The present frame")
  expect has_first_alien(tab, "The frame to compare with")
}

test "a frame can be compared with any other, for as long as that exists" {
  tab = open_tab("/")
  tab.click("Invaders")
  tab.click("Rotate")
  tab.type("Compare with", "Frame 3")
  expect tab.is_visible("Frame 3 → frame 1")
  expect tab.texts(css(".came-back li")) == ["Alien A 10 rows", "Alien B 10 rows"]
  expect tab.texts(css(".vanished li")) == ["Alien D 10 rows", "Alien E 10 rows"]
  tab.click("Go to frame 3")
  expect tab.texts(css(".changes li")) == ["Nothing", "Nothing"]
  tab.click("Flip")
  expect tab.is_visible("Frame 2 → frame 1")
}

test "the panel says what repeats, and how often" {
  tab = open_scene(with_trip(:meadow, 0, 8))
  expect tab.is_visible("The scene repeats every 8 frames. The order never changes.")
  tab.click("Rotate")
  expect tab.is_visible(
    "The scene repeats every 88 frames. The order repeats every 11. It changes who loses rows, but never how many a given frame loses."
  )
  tab.click("Dragon")
  expect tab.is_visible(
    "The order repeats every 9 frames. It changes who loses rows, but never how many are lost."
  )
}

test "Worst frame goes to the earliest of the frames that lose the most" {
  tab = open_scene(dive())
  tab.click("Go to frame 10")
  expect lost_rows(tab) == 22
  tab.click("Worst frame: 22 rows")
  expect readings(tab)[2] == "Frame 8 of 16" and lost_rows(tab) == 22

  tab.click("Dragon")
  tab.click("Go to frame 4")
  tab.click("Worst frame: 31 rows")
  expect readings(tab)[2] == "Frame 1 of 9"

  tab.click("Select Knight A")
  tab.click("16 frames")
  tab.click("Worst frame: 43 rows")
  expect readings(tab)[2] == "Frame 7 of 144" and lost_rows(tab) == 43
}

test "Worst frame is disabled when nothing is lost" {
  tab = open_tab("/")
  expect tab.is_enabled("Worst frame: 18 rows")
  tab.click("6 slots")
  expect tab.is_disabled("Worst frame: 0 rows")
}
