import test_tabs { css, wait }

import ./helpers { drawn_on, give, in_hand, in_heap, open_game, square }

with test_tabs

test "a piece goes from the heap to a runner, on to another, and back" {
  tab = open_game()
  expect tab.texts(css("#heap button")) == ["×2", "×1", "×0", "×0", "×0", "×0"]
  give(tab, 0, :umbrella)
  expect drawn_on(tab, 0) == "umbrella" and tab.texts(in_heap(:umbrella)) == ["×0"]
  tab.click("Ada’s prop: umbrella")
  expect in_hand(tab) == "Ada’s prop: umbrella"
  tab.click("Bert’s suit: none")
  expect drawn_on(tab, 0) == "tuba" and drawn_on(tab, 1) == "umbrella"
  tab.click("Ada’s prop: tuba")
  tab.click(in_heap(:cape))
  expect drawn_on(tab, 0) == "" and tab.is_visible("tuba, 1 in the heap")
}

test "nothing is picked up from an empty pile or square, and a second click puts a piece down" {
  tab = open_game()
  for target in [
    in_heap(:tuba), square(0, :prop), in_heap(:balloons), in_heap(:balloons), square(1, :prop),
    square(1, :prop), square(0, :prop),
  ] {
    tab.click(target)
  }

  expect in_hand(tab) == "nothing" and drawn_on(tab, 0) == "" and drawn_on(tab, 1) == "tuba"
}

test "balloons that burst while they're held can't be handed on" {
  tab = open_game()
  tab.click("Pull the lever")
  wait(5s)
  tab.click("Edie’s prop: balloons")
  wait(4s)
  tab.click(square(6, :prop))
  expect drawn_on(tab, 4) == "armor"
    and drawn_on(tab, 6) == ""
    and tab.texts(in_heap(:balloons)) == ["×2"]
}
