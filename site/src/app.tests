import test_tabs { css }

import ./helpers { open_game }

with test_tabs

test "the sound stays off after a reload" {
  tab = open_game()
  tab.click("Mute")
  tab.reload()
  expect tab.is_visible("Unmute")
}

test "the page fits a phone and a small laptop, with the lever in view" {
  (width, height) = each((390, 800), (1280, 700), (1280, 640))
  tab = open_game("/?boat=jumble")
  tab.resize(width, height)
  lever = tab.bounding_box("Pull the lever")
  expect not tab.overflows_horizontally(css("html")) and lever.y + lever.height <= F64(height)
}

test "on a small laptop, the dotted funnel is below the sentence under the title" {
  tab = open_game()
  tab.resize(1280, 640)
  expect not tab.bounding_box(css(".title p")).overlaps(tab.bounding_box(css(".clearance path")))
}

test "the page survives someone who presses everything" {
  set_time_limit(180s)
  open_game().run_random_steps(60)
}
