import test_tabs { css, open_tab }

with test_tabs

test "the page fits a phone, a tablet and a laptop" {
  tab = open_tab("/")
  tab.click("Rotate")
  for _ in 0..each(0, 5) { tab.click("Add Mushroom") }

  for width in [360, 760, 1000, 1250, 1280] {
    tab.resize(width, 800)
    expect not tab.overflows_horizontally(css("html"))
    expect not tab.overflows_horizontally(css(".losses"))
  }
}

test "the page survives someone who presses things at random" {
  set_time_limit(120s)
  tab = open_tab("/")
  tab.click("Dragon")
  tab.set_frame_rate(4)
  tab.run_random_steps(80)
}
