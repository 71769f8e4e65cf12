import test_tabs { css }

import ./helpers { drawn_on, open_game, run_to_finish }

with test_tabs

test "a link has the starting outfits, even once the balloons have burst" {
  tab = open_game()
  run_to_finish(tab)
  tab.click("Copy link")
  expect (tab.copied() else "").ends_with("/?boat=tug&team=-tuba-cape-hedgehog-balloons.armor--")
}

test "a friend's link brings the boat and the team, who win what they won for the friend" {
  tab = open_game(
    "/?boat=paddler&team=tuba.cape-umbrella-balloons-umbrella-umbrella-tuba.armor-cape"
  )
  expect drawn_on(tab, 0) == "tuba cape"
  run_to_finish(tab)
  expect tab.is_visible("All seven cleared the Duchess, and finish bone dry.")
  expect tab.count(css(".results li")) == 3 and tab.is_visible("The Duchess, 3 won")
}

test "only those who were dunked drip" {
  tab = open_game("/?boat=liner&team=balloons-balloons-----armor")
  run_to_finish(tab)
  expect tab.has_text(css(".results"), "so Gus finishes dripping ink.")
  expect tab.count(css(".dripping")) == 1 and tab.count(css("[data-runner='6'] .dripping")) == 1
}

test "a link to no boat opens the usual first screen" {
  tab = open_game("/?boat=ark&team=armor")
  expect drawn_on(tab, 0) == "" and drawn_on(tab, 1) == "tuba"
}
