import test_tabs { BrowserTab, css, wait }

import ./helpers {
  drawn_on, give, go_on_to_finish, go_to, in_heap, moment_shown, opening_team, paused_at,
  pennants_listed, put_in_heap, rescued, team_drawn, watching,
}

with test_tabs

const clear = "Clear the boat"

fn take_over_at(tab: BrowserTab, tick: Int) {
  tab.press("w")
  go_to(tab, tick)
  tab.press("t")
}

test "taking over gives a live crossing that's paused, with all that had happened" {
  set_time_limit(120s)
  tab = watching()
  tab.click("Slow")
  go_to(tab, 840)
  rope = tab.attribute(css(".rope"), "d")
  tab.click("Take over")
  wait(2s)
  expect tab.attribute("Pause", "aria-pressed") == "true" and not tab.is_visible("Replay")
  expect tab.attribute(css(".rope"), "d") == rope and drawn_on(tab, 4) == "armor"
  expect tab.texts(in_heap(:balloons)) == ["×2"] and tab.is_enabled(in_heap(:balloons))
  tab.click("Pause")
  wait(4s)
  expect tab.is_visible("The Puffin is 11 seconds away")
}

test "a pop from before the take-over counts, and the new swaps are in the new replay" {
  set_time_limit(120s)
  tab = rescued()
  expect tab.is_visible("Clean over!") and tab.is_visible("The Puffin, 2 won")
  expect pennants_listed(tab) == [clear, "Pop some balloons, and still clear it"]
  tab.click("Watch again")
  go_to(tab, 659)
  tab.click("Next")
  expect moment_shown(tab)
    == (
      "7.00",
      "Bert blows the tuba. Dev puts the hedgehog suit in the heap. Cleo takes the balloons from the heap. Edie takes the balloons from the heap.",
    )
}

test "later swaps and pops are dropped, but pennants stay, and Try again has no swaps" {
  set_time_limit(180s)
  tab = rescued()
  take_over_at(tab, 659)
  go_on_to_finish(tab)
  expect tab.has_text(css(".results"), "The Puffin hit Dev") and tab.is_visible("The Puffin, 2 won")
  tab.click("Watch again")
  expect tab.count(css("[data-mark=swap]")) == 0
  go_to(tab, 540)
  tab.click("Take over")
  put_in_heap(tab, 3, :suit)
  for runner in [2, 3] { give(tab, runner, :balloons) }

  go_on_to_finish(tab)
  expect pennants_listed(tab) == [clear] and drawn_on(tab, 4) == "balloons armor"
  tab.click("Try again")
  expect team_drawn(tab) == opening_team
  expect tab.stored_keys(:local) == ["pennants"]
}

test "swaps up to the moment of a take-over cost the knights their pennant, and later ones don't" {
  set_time_limit(180s)
  tab = paused_at("/?boat=jumble&team={List.filled(7, "umbrella.armor").join("-")}", 10s)
  put_in_heap(tab, 0, :prop)
  give(tab, 0, :umbrella)
  go_on_to_finish(tab)
  expect pennants_listed(tab) == [clear]
  take_over_at(tab, 1800)
  go_on_to_finish(tab)
  expect pennants_listed(tab) == [clear]

  tab.press("w")
  tab.press("n")
  expect tab.is_visible("Ada puts the umbrella in the heap. Ada takes the umbrella from the heap.")
  tab.press("t")
  go_on_to_finish(tab)
  expect pennants_listed(tab) == [clear] and tab.is_visible("The Jumble Sale, 1 won")
  take_over_at(tab, 600)
  go_on_to_finish(tab)
  expect pennants_listed(tab) == [clear, "Clear it with seven knights, no balloons and no swaps"]
  expect tab.is_visible("The Jumble Sale, 2 won")
}

test "a crossing can be taken over until the moment when the boat hits or is through" {
  set_time_limit(120s)
  (address, decided) = each(("/", 2555), ("/?boat=tug&team=--balloons-balloons-balloons--", 2625))
  tab = watching(address)
  go_to(tab, decided)
  tab.press("t")
  expect tab.is_disabled("Take over") and tab.is_visible("Replay")
  go_to(tab, decided - 1)
  tab.click("Take over")
  expect not tab.is_visible("Replay")
}
