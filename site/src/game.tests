import test_tabs { becomes_true, css, wait }

import ./helpers { drawn_on, give, in_heap, open_game, square, waist_of }
import ./rules/wardrobe { everyone }

with test_tabs

test "a team that sinks slowly is seen in the river, and finishes within ten seconds of the hit" {
  set_time_limit(120s)
  tab = open_game("/?boat=liner&team=balloons------balloons")
  tab.click("Pull the lever")
  tab.press("f")
  expect becomes_true(6s, () => tab.is_visible("The Colossus has hit Dev!"))
  hit = Clock.now()
  expect becomes_true(10s, () => waist_of(tab, 3).y > 100.0)
  expect becomes_true(10s, () => tab.is_visible("Dunked!")) and Clock.now() - hit < 10s
  expect [0, 3, 6].map(runner => tab.count(css("[data-runner='{runner}'] .dripping"))) == [0, 1, 0]
}

test "a team that's rescued in midair finishes dry, and tries again in what it started in" {
  set_time_limit(120s)
  tab = open_game()
  tab.click("Pull the lever")
  wait(8s)
  give(tab, 1, :balloons)
  wait(2s)
  give(tab, 4, :balloons)
  give(tab, 3, :umbrella)
  wait(17s)
  expect tab.is_visible("All seven cleared the Puffin, and finish bone dry.")
  expect tab.count(css(".dripping")) == 0 and tab.is_disabled(square(1, :prop))
  tab.click("Try again")
  expect [1, 3, 4].map(runner => drawn_on(tab, runner)) == ["tuba", "hedgehog", "balloons armor"]
  expect tab.texts(in_heap(:balloons)) == ["×2"]
}

test "a swap in midair is felt by the whole team" {
  set_time_limit(120s)
  tab = open_game()
  tab.click(square(1, :prop))
  tab.click(in_heap(:tuba))
  tab.click("Pull the lever")
  wait(12s)
  before = everyone.map(runner => waist_of(tab, runner))
  give(tab, 2, :balloons)
  wait(4s)
  expect waist_of(tab, 2).y < before[2].y - 100.0
  for runner in everyone {
    expect (waist_of(tab, runner) - before[runner]).length() > 2.0
  }
}
