import test_tabs { css, open_tab, wait }
import ./helpers { click_pixel, frame_shown, pixel, readings }

with test_tabs

test "the beam steps both ways, and crosses from one line to the next" {
  tab = open_tab("/")
  expect readings(tab) == ["Step 33 of 139", "Line 58", "Frame 1 of 1"]
  tab.click("Next line")
  tab.click("Next step")
  expect readings(tab) == ["Step 34 of 139", "Line 59", "Frame 1 of 1"]
  tab.type("Step of this line", "0")
  tab.click("Previous step")
  expect readings(tab) == ["Step 139 of 139", "Line 58", "Frame 1 of 1"]
  tab.click("Previous line")
  expect readings(tab)[1] == "Line 57"
}

test "stepping hides what isn't drawn yet, and Rewind hides it all" {
  tab = open_tab("/")
  expect tab.count(css(".veil")) == 0
  tab.click("Next step")
  expect tab.attribute(css(".veil"), "d") == "M23 58H128V80H0V59H23Z"
  tab.click("Rewind")
  expect tab.attribute(css(".veil"), "d") == "M0 0H128V80H0V1H0Z"
  expect readings(tab) == ["Step 0 of 139", "Line 0", "Frame 1 of 1"]
}

test "stepping across frames keeps the line, and goes round the cycle" {
  tab = open_tab("/")
  tab.click("Dragon")
  tab.click("Previous frame")
  expect readings(tab) == ["Step 87 of 138", "Line 45", "Frame 9 of 9"]
  tab.click("Next frame")
  expect readings(tab)[2] == "Frame 1 of 9"
}

test "watching a line plays it from its start, and stops at its end" {
  set_time_limit(120s)
  tab = open_tab("/")
  tab.click("Watch this line")
  wait(1200ms)
  expect readings(tab)[0] == "Step 2 of 139"
  tab.click("Watch this line")
  expect readings(tab)[0] == "Step 0 of 139"
  wait(20s)
  expect readings(tab) == ["Step 139 of 139", "Line 58", "Frame 1 of 1"]
  tab.click("Play steps")
  expect readings(tab)[0] == "Step 0 of 139"
}

test "frames play at the chosen rate until they're paused" {
  tab = open_tab("/")
  tab.click("Dragon")
  tab.click("Play frames")
  wait(1250ms)
  expect readings(tab)[2] == "Frame 3 of 9"
  tab.click("Pause frames")
  wait(1s)
  expect readings(tab)[2] == "Frame 3 of 9"
  tab.type("Frame rate", "10 a second")
  tab.click("Play frames")
  wait(470ms)
  expect readings(tab)[2] == "Frame 7 of 9"
}

test "on a 90 Hz display, the fastest rate holds each frame for two of the display's" {
  tab = open_tab("/")
  tab.set_frame_rate(90)
  for button in ["Dragon", "Select Knight A", "16 frames"] { tab.click(button) }

  tab.type("Frame rate", "60 a second")
  tab.click("Play frames")
  wait(110ms)
  started = frame_shown(tab)
  wait(1s)
  expect frame_shown(tab) == started + 45
}

test "choosing a scene stops the playing, and goes to that scene's opening" {
  tab = open_tab("/")
  for button in ["Select Knight A", "What the eye sees", "Play lines"] { tab.click(button) }

  wait(200ms)
  tab.click("Haunted hall")
  wait(1s)
  expect tab.is_visible("Play lines") and tab.count(css(".playing, .selected")) == 0
  expect tab.attribute("Whole frame", "aria-selected") == "true"
  expect readings(tab) == ["Step 29 of 135", "Line 49", "Frame 1 of 16"]
}

test "a step by hand stops whatever was playing" {
  tab = open_tab("/")
  tab.click("Play lines")
  wait(200ms)
  tab.click("Previous line")
  wait(1s)
  expect readings(tab)[1] == "Line 59" and tab.is_visible("Play lines")
}

test "at speed only the picture plays, and the panels catch up at the pause" {
  tab = open_tab("/")
  tab.click("Invaders")
  tab.type("Frame rate", "10 a second")
  tab.click("Play frames")
  wait(160ms)
  expect pixel(tab, 114, 17) == (155, 224, 90) and tab.count(css(".glass .outlined-rows")) == 0
  expect tab.texts(css(".rank"))[0] == "1"
  expect tab.is_visible("Only the picture is playing. The panels stay on frame 1 until you pause.")
  tab.click("Pause frames")
  expect tab.texts(css(".rank"))[0] == "8" and tab.count(css(".glass .outlined-rows")) == 4
}

test "playing a fixed order says why nothing happens" {
  tab = open_tab("/")
  tab.click("Play frames")
  expect tab.is_visible(
    "Nothing moves and the order never changes, so every frame is the same and nothing flickers."
  )
}

test "the panels are held at the frame where the race began, while the scene has that frame" {
  tab = open_tab("/")
  tab.click("Dragon")
  tab.type("Frame rate", "10 a second")
  tab.click("Go to frame 7")
  tab.click("Play frames")
  wait(160ms)
  expect readings(tab)[2] == "Frame 8 of 9" and tab.texts(css(".rank"))[1] == "5"
  expect tab.is_visible("Only the picture is playing. The panels stay on frame 7 until you pause.")
  tab.click("Flip")
  expect tab.is_visible("Only the picture is playing. The panels stay on frame 1 until you pause.")
}

test "speeding up holds the panels where they've got to, and aiming doesn't stop the frames" {
  tab = open_tab("/")
  tab.click("Dragon")
  tab.click("Play frames")
  wait(1250ms)
  tab.type("Frame rate", "10 a second")
  click_pixel(tab, 5, 7)
  expect readings(tab)[1] == "Line 7"
  expect tab.is_visible("Only the picture is playing. The panels stay on frame 3 until you pause.")
}

test "a step across frames uncovers the whole picture" {
  tab = open_tab("/")
  tab.click("Dragon")
  tab.click("Next step")
  expect tab.count(css(".veil")) == 1
  tab.click("Next frame")
  expect tab.count(css(".veil")) == 0
}
