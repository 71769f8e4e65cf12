import test_tabs { BrowserTab, becomes_true, css, wait }

import ./helpers { drawn_on, give, in_hand, open_game, peg, time_shown, watching }

with test_tabs

fn seconds_shown(tab: BrowserTab) -> F64 { time_shown(tab).to_float() else panic("no time") }

// How far a replay goes in two seconds, to the nearest half.
fn progress(tab: BrowserTab) -> F64 {
  before = seconds_shown(tab)
  wait(2s)
  ((seconds_shown(tab) - before) * 2.0).round() / 2.0
}

test "a replay plays from the lever, at a quarter speed or four times, and waits for the guide" {
  set_time_limit(120s)
  tab = watching()
  expect tab.is_visible("Replay") and time_shown(tab) == "0.00" and progress(tab) == 2.0
  tab.click("Slow")
  expect progress(tab) == 0.5
  tab.click("Pause")
  expect progress(tab) == 0.0
  tab.click("Full steam")
  expect progress(tab) == 8.0 and tab.attribute("Slow", "aria-pressed") == "false"
  tab.click("Full steam")
  tab.click("Guide")
  expect progress(tab) == 0.0
  tab.click("Close")
  expect progress(tab) == 2.0
}

test "a replay pauses at its end, and plays again from the start" {
  set_time_limit(120s)
  tab = watching()
  tab.click("Full steam")
  wait(9s)
  expect tab.is_visible("Play") and tab.is_visible("The Puffin has hit Dev!")
  expect progress(tab) == 0.0 and tab.count(css(".dripping")) == 7
  tab.click("Play")
  expect time_shown(tab) == "0.00" and tab.count(css(".dripping")) == 0 and progress(tab) == 8.0
}

test "a replay makes a swap at its own moment, and Done goes to the same finish line" {
  set_time_limit(120s)
  tab = open_game()
  tab.click("Pull the lever")
  wait(2s)
  give(tab, 0, :umbrella)
  tab.press("f")
  expect becomes_true(15s, () => tab.is_visible("Dunked!"))
  results = tab.texts(css(".results"))
  tab.press("w")
  wait(1700ms)
  expect drawn_on(tab, 0) == "" and tab.is_visible("umbrella, 1 in the heap")
  wait(600ms)
  expect drawn_on(tab, 0) == "umbrella" and tab.is_visible("umbrella, 0 in the heap")
  expect tab.is_disabled(peg(0, :prop)) and tab.is_disabled("Undress all")
  tab.click("Done")
  expect tab.texts(css(".results")) == results and not tab.is_visible("Replay")
}

test "starting over or choosing a boat leaves a replay for the closed bridge" {
  set_time_limit(120s)
  (button, edie) = each(("Start over", "balloons armor"), ("The Duchess, 0 won", ""))
  tab = watching()
  wait(6s)
  expect drawn_on(tab, 4) == "armor"
  tab.click(button)
  expect tab.is_visible("Pull the lever") and tab.count(css(".deck")) == 0
  expect drawn_on(tab, 4) == edie
}

test "a replay's keys do nothing to a live crossing" {
  tab = open_game()
  tab.click("Pull the lever")
  for key in ["w", "s", "b", "n", "t", "d"] { tab.press(key) }

  wait(4s)
  expect tab.is_visible("The Puffin is 18 seconds away") and tab.count(css(".deck")) == 0
}
