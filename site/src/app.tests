import test_tabs { css, open_tab }

with test_tabs

test "the page fits a phone, a tablet and a laptop" {
  tab = open_tab("/")
  tab.click("Rotate")
  for _ in 0..each(0, 5) { tab.click("Add Mushroom") }

  for width in [360, 760, 1000, 1250, 1280] {
    tab.resize(width, 800)
    expect not tab.overflows_horizontally(css("html"))
    expect not tab.overflows_horizontally(css(".losses"))
  }
}

test "the picture and its play buttons fit 1366 by 768 without scrolling" {
  tab = open_tab("/")
  tab.resize(1366, 768)
  top = tab.bounding_box(css(".masthead")).y
  tab.click(css(".segmented button", text: each("Parade", "Dragon", "Invaders", "Haunted hall")))
  tab.focus(css("#sprite-3"))
  tab.click("32 frames")
  for look in ["What the eye sees", "Whole frame"] {
    tab.click(look)
    buttons = tab.bounding_box(css(".steppers"))
    expect buttons.y + buttons.height <= 768.0
    expect tab.bounding_box(css(".masthead")).y == top
  }
}

test "the page survives someone who presses things at random" {
  set_time_limit(120s)
  tab = open_tab("/")
  tab.click("Dragon")
  tab.set_frame_rate(4)
  tab.run_random_steps(80)
}
