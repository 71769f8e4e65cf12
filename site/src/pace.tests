import test_tabs { BrowserTab, becomes_true, css, wait }

import ./helpers { drawn_on, give, in_heap, open_game, open_on_small_laptop }

with test_tabs

// The rope as it's drawn, for each size of the boat that a frame shows. The boat shrinks at every
// tick just after it has struck, so its size tells which tick that is.
fn ropes_after_the_bump(tab: BrowserTab) -> Map<Text, Text> {
  expect becomes_true(30s, () => tab.is_visible("The Puffin has hit Dev!"))
  tab.set_frame_rate(120)
  var ropes = Map<Text, Text>()
  for _ in 0..60 {
    wait(10ms)
    ropes[tab.attribute(css(".boat"), "transform") else ""] =
      tab.attribute(css(".rope"), "d") else ""
  }

  ropes
}

test "the same outfits play out alike, whatever the frame rate, the pauses or the hurry" {
  set_time_limit(180s)
  tab = open_game()
  tab.click("Pull the lever")
  first = ropes_after_the_bump(tab)
  tab.click("Start over")
  tab.set_frame_rate(23)
  wait(1234ms)
  tab.click("Pull the lever")
  wait(5s)
  tab.click("Pause")
  wait(777ms)
  tab.click("Full steam")
  second = ropes_after_the_bump(tab)
  expect second.count((moment, _) => first.has(moment)) > 30
  for moment, rope in second { expect not first.has(moment) or first.get(moment) == rope }
}

test "a pause stops the boat but not the swapping, and starting over ends it" {
  tab = open_game()
  tab.click("Pull the lever")
  wait(5s)
  tab.click("Pause")
  give(tab, 0, :umbrella)
  wait(5s)
  expect tab.is_visible("The Puffin is 17 seconds away") and drawn_on(tab, 0) == "umbrella"
  tab.click("Start over")
  tab.click("Pull the lever")
  wait(2s)
  expect tab.is_visible("The Puffin is 20 seconds away") and drawn_on(tab, 0) == ""
}

test "time runs at a quarter speed while a piece is held" {
  tab = open_game()
  tab.click("Pull the lever")
  tab.click(in_heap(:balloons))
  wait(10s)
  expect tab.is_visible("The Puffin is 19 seconds away")
}

test "holding a piece slows even full steam" {
  set_time_limit(120s)
  tab = open_on_small_laptop()
  tab.press("l")
  tab.press("f")
  tab.click(in_heap(:umbrella))
  wait(8s)
  expect tab.is_visible("The Puffin is 20 seconds away")
  tab.press("escape")
  wait(2s)
  expect tab.is_visible("The Puffin is 12 seconds away")
}
