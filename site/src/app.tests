import test_tabs { css }

import ./helpers { open_game }

with test_tabs

test "the sound stays off after a reload" {
  tab = open_game()
  tab.click("Mute")
  tab.reload()
  expect tab.is_visible("Unmute")
}

test "the page fits a phone and a small laptop, with the lever in view" {
  (width, height) = each((390, 800), (1280, 700))
  tab = open_game("/?boat=jumble")
  tab.resize(width, height)
  lever = tab.bounding_box("Pull the lever")
  expect not tab.overflows_horizontally(css("html")) and lever.y + lever.height <= F64(height)
}

test "the page survives someone who presses everything" {
  set_time_limit(180s)
  open_game().run_random_steps(60)
}
