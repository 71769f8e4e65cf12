import test_tabs { becomes_true, css, wait }

import ./helpers { drawn_on, give, in_heap, open_game, place_of, run_to_finish, square, waist_of }

with test_tabs

test "a dunked team still crosses the line, dripping" {
  set_time_limit(120s)
  tab = open_game()
  run_to_finish(tab)
  wait(4s)
  expect tab.texts(css(".results p")) == [
    "The Puffin hit Dev, so all seven finish dripping ink.",
    "A chain of 5: Bert blows the tuba. Bert’s tuba fills Cleo’s cape. Cleo swings into Dev. A bump from Cleo makes Dev bristle. A quill from Dev pops Edie’s balloons.",
  ]
  expect tab.count(css(".dripping")) == 7
  for runner in 0..7 {
    expect waist_of(tab, runner).x > place_of(tab, ".finish-post").x
  }
}

test "a team that sinks slowly is seen in the river, and finishes within ten seconds of the hit" {
  set_time_limit(120s)
  tab = open_game("/?boat=liner&team=balloons------balloons")
  tab.click("Pull the lever")
  tab.press("f")
  expect becomes_true(6s, () => tab.is_visible("The Colossus has hit Dev!"))
  hit = Clock.now()
  expect becomes_true(10s, () => waist_of(tab, 3).y > 100.0)
  expect becomes_true(10s, () => tab.is_visible("Dunked!")) and Clock.now() - hit < 10s
  expect [0, 3, 6].map(runner => tab.count(css("[data-runner='{runner}'] .dripping"))) == [0, 1, 0]
}

test "a team that's rescued in midair finishes dry, and tries again in what it started in" {
  set_time_limit(120s)
  tab = open_game()
  tab.click("Pull the lever")
  wait(8s)
  give(tab, 1, :balloons)
  wait(2s)
  give(tab, 4, :balloons)
  give(tab, 3, :umbrella)
  wait(17s)
  expect tab.is_visible("All seven cleared the Puffin, and finish bone dry.")
  expect tab.count(css(".dripping")) == 0 and tab.is_disabled(square(1, :prop))
  tab.click("Try again")
  expect [1, 3, 4].map(runner => drawn_on(tab, runner)) == ["tuba", "hedgehog", "balloons armor"]
  expect tab.texts(in_heap(:balloons)) == ["×2"]
}

test "a double click on the lever doesn't press the button that takes its place" {
  tab = open_game()
  expect tab.bounding_box("Pull the lever").width > 200.0
  tab.double_click("Pull the lever")
  expect tab.attribute("Full steam", "aria-pressed") == "false"
}
