import test_tabs { BrowserTab, css, open_tab, role }
import ../helpers { Device, choose_picture, lost_rows, open_on, point_at_pixel, readings }

with test_tabs

test "more slots lose fewer rows" {
  tab = open_tab("/")
  tab.click("Invaders")
  expect tab.texts(css(".lost-rows")) == ["40 rows lost this frame"]
  tab.click("6 slots")
  expect lost_rows(tab) == 10 and tab.count(css(".lost-rows.none")) == 0
  tab.click("7 slots")
  expect lost_rows(tab) == 0 and tab.count(css(".lost-rows.none")) == 1
}

test "rotating starts each frame's search further down the list, after the pinned sprites" {
  tab = open_tab("/")
  tab.click("Invaders")
  expect tab.is_disabled("Rotate by")
  tab.click("Rotate")
  tab.click("Next frame")
  expect tab.texts(css(".rank")) == ["8", "1", "2", "3", "4", "5", "6", "7"]
  tab.type("Rotate by", "2 places")
  expect readings(tab)[2] == "Frame 2 of 4"
  tab.type("Pin to the front", "The first sprite")
  expect tab.texts(css(".rank")) == ["1", "7", "8", "2", "3", "4", "5", "6"]
  expect readings(tab)[2] == "Frame 2 of 7" and tab.texts(css(".pinned")) == ["1"]
}

test "the pin is a count, so it passes to the next sprite when the first is removed" {
  tab = open_tab("/")
  for button in ["Dragon", "Remove Knight A"] { tab.click(button) }

  expect tab.texts(css(".sprite-row:has(.pinned) .name")) == ["Dragon B"]
  expect tab.is_visible(role(:img, "Dragon B loses 0, 0, 0, 0, 0, 0, 0, 0"))
  expect readings(tab)[2] == "Frame 1 of 8" and lost_rows(tab) == 29
}

test "fixing the order in a late frame goes back to the only frame" {
  tab = open_tab("/")
  tab.click("Dragon")
  tab.click("Previous frame")
  tab.click("Fixed")
  expect readings(tab)[2] == "Frame 1 of 1" and tab.is_disabled("Pin to the front")
}

test "choosing the present scene again changes nothing" {
  tab = open_tab("/")
  tab.click("8 slots")
  tab.click("Parade")
  expect lost_rows(tab) == 0
}

fn tip(tab: BrowserTab) -> Text { tab.texts(css(".tip"))[0] }

test "Haunted hall's tip stops saying that G floats up when it's sent down, removed or still" {
  bubble = "A bubble hides almost nothing, yet takes a whole slot."
  tab = open_on(each(Device.all), 390, 800)
  for button in ["Haunted hall", "Select Ghost G"] { tab.click(button) }

  point_at_pixel(tab, 82, 24)
  picture = tab.bounding_box(css(".glass"))
  tab.pointer_down()
  point_at_pixel(tab, 82, 56)
  expect tab.bounding_box(css(".glass")) == picture
  tab.pointer_up()
  expect tab.is_visible("Ghost G's far end at 78, 52") and tip(tab) == bubble
  tab.click("Undo")
  expect tip(tab) == "{bubble} Play the frames, and Ghost G floats up."
  for button in ["Remove Ghost G", "Add Rocket"] {
    tab.click(button)
    expect tip(tab) == bubble
  }

  tab.click("8 frames")
  expect tip(tab) == "{bubble} Play the frames, and Rocket G floats up."
}

test "the picture stays put as a drag changes the tip, whatever the width and the name" {
  set_time_limit(120s)
  tab = open_on(each(Device.all), 360, 1000)
  for button in ["Haunted hall", "Select Ghost G"] { tab.click(button) }

  choose_picture(tab, each("Bat", "Mushroom"))
  for width in 360..=1440 by 90 {
    tab.resize(width, 1000)
    point_at_pixel(tab, 82, 30)
    picture = tab.bounding_box(css(".glass"))
    tab.pointer_down()
    for (line, floats) in [(62, false), (30, true)] {
      point_at_pixel(tab, 82, line)
      expect tip(tab).contains("floats up") == floats and tab.bounding_box(css(".glass")) == picture
    }

    tab.pointer_up()
  }
}
