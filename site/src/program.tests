import test_tabs { becomes_true, css, wait }

import ./helpers {
  choose, drawn_on, give, heat_tab, in_hand, in_heap, open_game, pennants_listed, run_to_finish,
}

with test_tabs

test "only the pennants that were earned are won, and they outlast a reload" {
  set_time_limit(120s)
  tab = open_game()
  tab.click("Undress all")
  for runner in 2..=4 { give(tab, runner, :balloons) }

  run_to_finish(tab)
  expect pennants_listed(tab) == ["Clear the boat"]
  tab.click("Next boat")
  expect tab.texts(css(".program h2")) == ["The Duchess"] and tab.count(css(".won")) == 0
  expect tab.texts(css("#heap button")) == ["×1", "×3", "×2", "×2", "×1"]
  tab.reload()
  choose(tab, :tug)
  expect tab.texts(css(".won")) == ["Clear the boat (won)"]
  expect tab.texts(css("[role=tab]"))[..2] == ["The Puffin, 1 won", "The Duchess, 0 won"]
}

test "pennants are won as the boat goes through, and not while she's still passing" {
  set_time_limit(120s)
  (news, won) = each(("Here she comes!", 0), ("The Duchess is through!", 3))
  tab = open_game(
    "/?boat=paddler&team=tuba.cape-umbrella-balloons-umbrella-umbrella-tuba.armor-cape"
  )
  tab.click("Pull the lever")
  tab.press("f")
  expect becomes_true(7s, () => tab.is_visible(news))
  tab.click("Start over")
  tab.reload()
  expect tab.texts(css("[role=tab]"))[..2] == ["The Puffin, 0 won", "The Duchess, {won} won"]
  expect tab.count(css(".won")) == won
}

test "a pop that comes after the boat is through is neither listed nor saved as a pennant" {
  set_time_limit(120s)
  tab = open_game("/?boat=tug&team=-cape-hedgehog-balloons.armor-balloons-balloons-")
  tab.click("Pull the lever")
  tab.press("f")
  expect becomes_true(7s, () => tab.is_visible("The Puffin is 1 second away"))
  give(tab, 0, :tuba)
  expect becomes_true(7s, () => tab.is_visible("Clean over!"))
  expect tab.has_text(css(".longest-chain"), "pops Dev’s balloons")
  expect pennants_listed(tab) == ["Clear the boat"]
  expect tab.texts(css(".won")) == ["Clear the boat (won)"]
}

test "a dunking wins nothing" {
  tab = open_game()
  run_to_finish(tab)
  expect tab.is_visible("Dunked!") and tab.count(css(".won, .results li")) == 0
}

test "changing boats in midair lowers the bridge, empties the hand, and keeps each team's outfits" {
  tab = open_game()
  give(tab, 0, :umbrella)
  tab.click("Pull the lever")
  wait(7s)
  tab.click(in_heap(:balloons))
  choose(tab, :liner)
  expect tab.is_visible("Pull the lever") and in_hand(tab) == "nothing"
  expect drawn_on(tab, 0) == "" and tab.count(css(".clearance path")) == 3
  choose(tab, :tug)
  expect drawn_on(tab, 0) == "umbrella" and drawn_on(tab, 4) == "balloons armor"
}

test "every heat's tab opens that heat" {
  tab = open_game()
  for heat in Heat.all {
    expect tab.name_of(heat_tab(heat)) == "{heat.title}, 0 won"
    choose(tab, heat)
    expect tab.texts(css(".program h2")) == [heat.title] and tab.has_text(css(".goals"), heat.dare)
  }
}
