import test_tabs { BrowserTab, css, wait }

import ./helpers {
  drawn_on, give, go_on_to_finish, go_to, heat_tab, open_game, open_on_small_laptop,
  open_on_touch_screen, run_to_finish, square, time_shown, watching,
}

with test_tabs

fn seconds_shown(tab: BrowserTab) -> F64 { time_shown(tab).to_float() else panic("no time") }

// How far a replay goes in two seconds, to the nearest half.
fn progress(tab: BrowserTab) -> F64 {
  before = seconds_shown(tab)
  wait(2s)
  ((seconds_shown(tab) - before) * 2.0).round() / 2.0
}

test "a replay plays from the lever, at a quarter speed or four times, and waits for the guide" {
  set_time_limit(120s)
  tab = watching()
  expect tab.is_visible("Replay") and time_shown(tab) == "0.00" and progress(tab) == 2.0
  tab.click("Slow")
  expect progress(tab) == 0.5
  tab.click("Pause")
  expect progress(tab) == 0.0
  tab.click("Full steam")
  expect progress(tab) == 8.0 and tab.attribute("Slow", "aria-pressed") == "false"
  tab.click("Full steam")
  tab.click("Guide")
  expect progress(tab) == 0.0
  tab.click("Close")
  expect progress(tab) == 2.0
}

test "a replay pauses at its end, and plays again from the start" {
  set_time_limit(120s)
  tab = watching()
  tab.click("Full steam")
  wait(9s)
  expect tab.is_visible("Play") and tab.is_visible("The Puffin has hit Dev!")
  expect progress(tab) == 0.0 and tab.count(css(".dripping")) == 7
  tab.click("Play")
  expect time_shown(tab) == "0.00" and tab.count(css(".dripping")) == 0 and progress(tab) == 8.0
}

test "a replay makes a swap at its own moment, and Done goes to the same finish line" {
  set_time_limit(120s)
  tab = open_game()
  tab.click("Pull the lever")
  wait(2s)
  give(tab, 0, :umbrella)
  go_on_to_finish(tab)
  expect tab.is_visible("Dunked!")
  results = tab.texts(css(".results"))
  tab.press("w")
  wait(1700ms)
  expect drawn_on(tab, 0) == "" and tab.is_visible("umbrella, 1 in the heap")
  wait(600ms)
  expect drawn_on(tab, 0) == "umbrella" and tab.is_visible("umbrella, 0 in the heap")
  expect tab.is_disabled(square(0, :prop)) and tab.is_disabled("Undress all")
  tab.click("Done")
  expect tab.texts(css(".results")) == results and not tab.is_visible("Replay")
}

test "starting over or choosing a boat leaves a replay for the closed bridge" {
  set_time_limit(120s)
  (button, edie) = each(("Start over", "balloons armor"), (heat_tab(:paddler), ""))
  tab = watching()
  wait(6s)
  expect drawn_on(tab, 4) == "armor"
  tab.click(button)
  expect tab.is_visible("Pull the lever") and tab.count(css(".deck")) == 0
  expect drawn_on(tab, 4) == edie
}

test "a replay's keys do nothing to a live crossing" {
  tab = open_game()
  tab.click("Pull the lever")
  for key in ["w", "s", "b", "n", "t", "d"] { tab.press(key) }

  wait(4s)
  expect tab.is_visible("The Puffin is 18 seconds away") and tab.count(css(".deck")) == 0
}

const busy_team = "/?boat=jumble&team=" + List.filled(7, "tuba.hedgehog").join("-")

test "on a small laptop the finish line and a replay fit, and no control is over the picture" {
  set_time_limit(180s)
  tab = open_on_small_laptop(each(busy_team, "/?boat=tug&team=--balloons-balloons-balloons--"))
  run_to_finish(tab)
  wait(4s)
  expect_all_in_view(tab)
  tab.click("Watch again")
  tab.click("Next")
  expect_all_in_view(tab)
  for control in tab.bounding_boxes(css(".deck, .controls")) {
    expect not control.overlaps(tab.bounding_box(css(".scene")))
  }
}

fn expect_all_in_view(tab: BrowserTab) {
  expect not tab.overflows_horizontally(css("html, .panel"))
  for control in tab.bounding_boxes(css("button, input")) {
    expect 0.0 <= control.y and control.y + control.height <= 640.0
  }
}

test "a replay's buttons stay put, however much there is to say of a moment" {
  set_time_limit(120s)
  (width, height) = each((1280, 640), (390, 664))
  tab = watching(busy_team)
  tab.resize(width, height)
  before = tab.bounding_box("Next")
  tab.press("n")
  expect tab.texts(css(".happenings"))[0].split_text("blows the tuba").size == 8
  expect tab.bounding_box("Next") == before
}

test "on a phone, a replay opens with its picture and its controls in view" {
  set_time_limit(180s)
  (width, height) = each((390, 664), (320, 568))
  tab = open_on_touch_screen(width, height)
  run_to_finish(tab)
  tab.scroll_by(css("html"), 0, 400)
  wait(1s)
  tab.tap("Watch again")
  wait(1s)
  expect not tab.overflows_horizontally(css("html, .deck"))
  picture = tab.bounding_box(css(".stage"))
  for control in tab.bounding_boxes(css(".deck button, .deck input")) {
    expect not control.overlaps(picture) and control.y + control.height <= F64(height)
  }

  tab.tap("Next")
  expect time_shown(tab) == "4.50"
  tab.tap("Take over")
  expect tab.attribute("Pause", "aria-pressed") == "true"
}

test "the replay's mark keeps off the countdown, however narrow the picture" {
  set_time_limit(120s)
  tab = watching("/?boat=riverboat&team=-balloons--balloons.armor")
  for (width, height) in [(1280, 640), (1024, 640), (760, 600), (844, 390), (390, 664)] {
    tab.resize(width, height)
    for tick in [2000, 2700] {
      go_to(tab, tick)
      expect not tab.bounding_box(css(".replay-mark")).overlaps(tab.bounding_box(css(".countdown")))
    }

    expect not tab.overflows_horizontally(css(".deck"))
  }
}
