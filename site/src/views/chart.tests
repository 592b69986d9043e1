import test_tabs { BrowserTab, css, open_tab, role }
import ../helpers { dive, figures, lost_rows, open_scene, with_trip }

with test_tabs

test "with a fixed order, the chart has the three sprites that are cut" {
  tab = open_tab("/")
  expect tab.texts(css(".total")) == ["0", "0", "0", "0", "4", "10", "0", "0", "0", "0", "4"]
  expect tab.texts(css(".never.some")) == ["4 rows", "10 rows", "4 rows"]
  expect tab.is_visible("3 sprites have rows that are never drawn.")
  expect tab.attribute(css("tbody tr:has(.never.some) .frame[title*='of 12'] .bar"), "style")
    == "height: 33%;"
  tab.click("6 slots")
  expect tab.is_visible("Nothing is lost. Every sprite is whole in every frame.")
}

test "flipping never draws the middle alien" {
  tab = open_tab("/")
  tab.click("Invaders")
  expect tab.texts(css(".often"))
    == ["1 of 2", "1 of 2", "1 of 2", "2 of 2", "1 of 2", "1 of 2", "1 of 2", "0 of 2"]
  expect tab.texts(css(".total")) == ["10", "10", "10", "20", "10", "10", "10", "0"]
  expect tab.is_visible(role(:img, "Alien A loses 0, 10"))
  expect tab.is_visible("1 sprite has rows that are never drawn, and another 6 sprites flicker.")
  expect tab.count(css(".track .bar[style*='width: 50%']")) == 6
}

// The search starts at each of the eight sprites in turn. Starting at the rocket favors the same
// three aliens as starting at the first, so those lose one frame fewer.
test "rotating shares out the losses" {
  tab = open_tab("/")
  tab.click("Invaders")
  tab.click("Rotate")
  expect tab.texts(css(".often"))
    == ["4 of 8", "4 of 8", "4 of 8", "5 of 8", "5 of 8", "5 of 8", "5 of 8", "0 of 8"]
  expect tab.is_visible(role(:img, "Alien D loses 10, 0, 0, 0, 10, 10, 10, 10"))
  expect tab.is_visible("7 sprites flicker, but every row is drawn in some frame.")
  tab.click("Next frame")
  expect tab.attribute(css("tbody tr:has([aria-label^='Alien A']) .present"), "title")
    == "Frame 2: 10 of 10 rows"
}

test "the chart can be sorted to find the worst" {
  tab = open_tab("/")
  tab.click("Never drawn")
  tab.click("Never drawn")
  expect tab.texts(css(".losses .sprite"))[0] == "Slime F"
}

test "the dragon's head stays whole once it's pinned, as the tip says" {
  tab = open_tab("/")
  tab.click("Dragon")
  expect tab.texts(css(".total"))[1] != "0"
  tab.type("Pin to the front", "The first 2")
  expect tab.texts(css(".total"))[1] == "0"
}

fn sentence(flickering: Int, starved: Int) -> Text { describe(Summary { flickering, starved }) }

test sentence {
  0, 0 => "Nothing is lost. Every sprite is whole in every frame."
  1, 0 => "1 sprite flickers, but every row is drawn in some frame."
  0, 1 => "1 sprite has rows that are never drawn."
  1, 2 => "2 sprites have rows that are never drawn, and another 1 sprite flickers."
}

test "the keys can find how many rows a sprite loses in each frame" {
  tab = open_tab("/")
  tab.press_in("Dragon", "enter")
  tab.press("]")
  tab.press("]")
  expect tab.attribute(css("tr:has([aria-label^='Dragon B']) .present"), "title")
    == "Frame 3: 5 of 14 rows"
  expect tab.texts(css("tr:has([aria-label^='Dragon B'])")) == ["Dragon B 4 of 9 19 5 4 0 rows"]
}

test "the longest gap tells apart two orders that have the same totals" {
  tab = open_tab("/")
  tab.click("Dragon")
  expect figures(tab, "Coil E") == ["4 of 9", "40", "4", "0 rows"]
  expect figures(tab, "Coil F") == ["5 of 9", "30", "5", "0 rows"]
  tab.type("Rotate by", "4 places")
  expect figures(tab, "Coil E") == ["4 of 9", "40", "1", "0 rows"]
  expect figures(tab, "Coil F") == ["5 of 9", "30", "2", "0 rows"]
}

test "a knight's jump lets the mushroom back, but not all of the last slime" {
  tab = open_scene(with_trip(:meadow, 0, 8))
  expect figures(tab, "Mushroom E") == ["5 of 8", "16", "5", "0 rows"]
  expect figures(tab, "Slime F") == ["8 of 8", "42", "always", "4 rows"]
  expect figures(tab, "Knight A") == ["0 of 8", "0", "0", "0 rows"]

  // Sorting puts "always" after every number.
  tab.click("Longest gap")
  expect tab.texts(css(".gap"))[8..] == ["5", "always", "always"]
}

test "a diving bat's figures go by its own rows" {
  expect figures(open_scene(dive()), "Bat K") == ["8 of 16", "39", "5", "0 rows"]
}

test "Haunted hall's ghost floats out of the crowd and back" {
  tab = open_tab("/")
  tab.click("Haunted hall")
  expect tab.has_text(css(".tip"), "Ghost G") and tab.is_visible("Frame 1 of 16")
  expect tab.is_visible(role(:img, "Ghost G loses 6, 4, 2, 0, 0, 0, 0, 0, 0, 0, 0, 0, 0, 0, 2, 4"))
  expect figures(tab, "Ghost G") == ["5 of 16", "18", "5", "0 rows"]
}

test "Haunted hall's ghost is whole at the top of the list, and the tip still follows it" {
  tab = open_tab("/")
  tab.click("Haunted hall")
  tab.drag("Select Ghost G", "Select Bubble A")
  expect tab.texts(css(".tip"))[0].ends_with("Play the frames, and Ghost G floats up.")
  expect figures(tab, "Ghost G") == ["0 of 16", "0", "0", "0 rows"]
  expect figures(tab, "Bubble E")[1..] == ["40", "always", "2 rows"]
  expect figures(tab, "Coin F")[1..] == ["106", "always", "6 rows"]
  expect tab.is_visible("Worst frame: 14 rows")
}

test "one alien that moves is enough for every row to be drawn" {
  tab = open_tab("/")
  for button in ["Invaders", "Select Alien A", "8 frames"] { tab.click(button) }

  expect tab.is_visible("Alien A's far end at 7, 30")
  for lost in [40, 36, 32, 30, 30, 30, 32, 36] {
    expect lost_rows(tab) == lost
    tab.click("Next frame")
  }

  expect tab.is_visible(role(:img, "Alien D loses 10, 10, 2, 10, 0, 10, 2, 10"))
  expect figures(tab, "Alien D") == ["7 of 8", "54", "7", "0 rows"]
  expect tab.is_visible("7 sprites flicker, but every row is drawn in some frame.")
}

test "the figures cover the whole cycle, whichever frames the bars show" {
  tab = open_scene(with_trip(:cave, 0, 16))
  for _ in 0..2 {
    expect figures(tab, "Knight A") == ["0 of 144", "0", "0", "0 rows"]
    expect figures(tab, "Coil G") == ["93 of 144", "862", "6", "0 rows"]
    tab.click("Later bars")
  }
}

test "on a phone, a Longest gap of 2 is well apart from the 0 rows beside it" {
  tab = open_tab("/")
  tab.resize(each(360, 390), 800)
  for button in ["Haunted hall", "Rotate"] { tab.click(button) }

  expect figures(tab, "Bubble A")[2..] == ["2", "0 rows"]
  row = "tr:has([aria-label^='Bubble A '])"
  (gap, never_drawn) = (tab.bounding_box(css("{row} .gap")), tab.bounding_box(css("{row} .never")))
  expect never_drawn.x - (gap.x + gap.width) >= 20.0
}
