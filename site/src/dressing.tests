import test_tabs { BrowserTab, css }

import ./helpers {
  go_on_to_finish, go_to, in_hand, in_heap, open_on_small_laptop, opening_team, square, team_drawn,
  time_shown,
}

with test_tabs

fn hint(tab: BrowserTab) -> Text { tab.texts(css(".hint"))[0] }

test "the hint follows what's held, and one pile's piece takes the place of another's" {
  set_time_limit(120s)
  tab = open_on_small_laptop()
  tab.click(in_heap(:umbrella))
  expect hint(tab)
    == "Who gets it? An umbrella soars in a funnel’s steam, unless a gust turns it inside out."
  tab.click(in_heap(:balloons))
  expect in_hand(tab) == "balloons, 2 in the heap"
  tab.click(in_heap(:tuba))
  expect in_hand(tab) == "nothing"
  tab.click(square(1, :prop))
  expect hint(tab).starts_with("To a runner, or the heap?")
  expect team_drawn(tab) == opening_team and tab.is_disabled("Undo")
}

test "the hint says what can be done in midair, at the finish line and in a replay" {
  set_time_limit(120s)
  tab = open_on_small_laptop()
  tab.click("Pull the lever")
  expect hint(tab) == "Swap pieces while they hang. Time slows down while you’re holding one."
  go_on_to_finish(tab)
  expect hint(tab)
    == "The same outfits always play out alike, so change one thing and see what it does."
  tab.click("Watch again")
  expect hint(tab) == "This is a replay. Take over to swap pieces, and play on from this moment."
  go_to(tab, 2555)
  expect time_shown(tab) == "21.29"
  expect hint(tab) == "This is a replay. Go back to before the outcome to take over."
}
