import test_tabs { BrowserTab, becomes_true, css, wait }

import ./helpers {
  drawn_on, give, in_heap, open_game, open_on_small_laptop, peg, place_of, run_to_finish, waist_of,
}

with test_tabs

test "a dunked team still crosses the line, dripping" {
  set_time_limit(120s)
  tab = open_game()
  run_to_finish(tab)
  wait(4s)
  expect tab.texts(css(".results p")) == [
    "The Puffin hit Dev, so all seven finish dripping ink.",
    "A chain of 5: Bert blows the tuba. Bert’s tuba fills Cleo’s cape. Cleo swings into Dev. A bump from Cleo makes Dev bristle. A quill from Dev pops Edie’s balloons.",
  ]
  expect tab.count(css(".dripping")) == 7
  for runner in 0..7 {
    expect waist_of(tab, runner).x > place_of(tab, ".finish-post").x
  }
}

test "a team that sinks slowly is seen in the river, and finishes within ten seconds of the hit" {
  set_time_limit(120s)
  tab = open_game("/?boat=liner&team=balloons------balloons")
  tab.click("Pull the lever")
  tab.press("f")
  expect becomes_true(6s, () => tab.is_visible("The Colossus has hit Dev!"))
  hit = Clock.now()
  expect becomes_true(10s, () => waist_of(tab, 3).y > 100.0)
  expect becomes_true(10s, () => tab.is_visible("Dunked!")) and Clock.now() - hit < 10s
  expect [0, 3, 6].map(runner => tab.count(css("[data-runner='{runner}'] .dripping"))) == [0, 1, 0]
}

test "a team that's rescued in midair finishes dry, and tries again in what it started in" {
  set_time_limit(120s)
  tab = open_game()
  tab.click("Pull the lever")
  wait(8s)
  give(tab, 1, :balloons)
  wait(2s)
  give(tab, 4, :balloons)
  give(tab, 3, :umbrella)
  wait(17s)
  expect tab.is_visible("All seven cleared the Puffin, and finish bone dry.")
  expect tab.count(css(".dripping")) == 0 and tab.is_disabled(peg(1, :prop))
  tab.click("Try again")
  expect [1, 3, 4].map(runner => drawn_on(tab, runner)) == ["tuba", "hedgehog", "balloons armor"]
  expect tab.texts(in_heap(:balloons)) == ["×2"]
}

// The rope as it's drawn, for each size of the boat that a frame shows. The boat shrinks at every
// tick just after it has struck, so its size tells which tick that is.
fn ropes_after_the_bump(tab: BrowserTab) -> Map<Text, Text> {
  expect becomes_true(30s, () => tab.is_visible("The Puffin has hit Dev!"))
  tab.set_frame_rate(120)
  var ropes = Map<Text, Text>()
  for _ in 0..60 {
    wait(10ms)
    ropes[tab.attribute(css(".boat"), "transform") else ""] =
      tab.attribute(css(".rope"), "d") else ""
  }

  ropes
}

test "the same outfits play out alike, whatever the frame rate, the pauses or the hurry" {
  set_time_limit(180s)
  tab = open_game()
  tab.click("Pull the lever")
  first = ropes_after_the_bump(tab)
  tab.click("Start over")
  tab.set_frame_rate(23)
  wait(1234ms)
  tab.click("Pull the lever")
  wait(5s)
  tab.click("Pause")
  wait(777ms)
  tab.click("Full steam")
  second = ropes_after_the_bump(tab)
  expect second.count((moment, _) => first.has(moment)) > 30
  for moment, rope in second { expect not first.has(moment) or first.get(moment) == rope }
}

test "a pause stops the boat but not the swapping, and starting over ends it" {
  tab = open_game()
  tab.click("Pull the lever")
  wait(5s)
  tab.click("Pause")
  give(tab, 0, :umbrella)
  wait(5s)
  expect tab.is_visible("The Puffin is 17 seconds away") and drawn_on(tab, 0) == "umbrella"
  tab.click("Start over")
  tab.click("Pull the lever")
  wait(2s)
  expect tab.is_visible("The Puffin is 20 seconds away") and drawn_on(tab, 0) == ""
}

test "a double click on the lever doesn't press the button that takes its place" {
  tab = open_game()
  expect tab.bounding_box("Pull the lever").width > 200.0
  tab.double_click("Pull the lever")
  expect tab.attribute("Full steam", "aria-pressed") == "false"
}

test "holding a piece slows even full steam" {
  set_time_limit(120s)
  tab = open_on_small_laptop()
  tab.press("l")
  tab.press("f")
  tab.click(in_heap(:umbrella))
  wait(8s)
  expect tab.is_visible("The Puffin is 20 seconds away")
  tab.press("escape")
  wait(2s)
  expect tab.is_visible("The Puffin is 12 seconds away")
}
