import test_tabs { BrowserTab, becomes_true, css, wait }

import ./helpers { drawn_on, give, go_to, open_game, team_link }

with test_tabs

fn told(tab: BrowserTab) -> List<Text> { tab.texts(css(".news p")) }

fn quill_news(name: Str) -> List<Text> {
  ["A bump from Cleo makes Dev bristle.", "A quill from Dev pops {name}’s balloons."]
}

test "a reaction is told again after a swap, in a replay and live" {
  set_time_limit(120s)
  tab = open_game(team_link + "&swaps=1080.balloons.3-1440.balloons.5-2ad299b6")
  go_to(tab, 1320)
  expect told(tab) == quill_news("Cleo")
  go_to(tab, 1620)
  expect told(tab) == quill_news("Edie")

  go_to(tab, 1079)
  tab.click("Take over")
  for (runner, name, until_told, until_next) in [(2, "Cleo", 2s, 1s), (4, "Edie", 1500ms, 0s)] {
    give(tab, runner, :balloons)
    tab.press("p")
    wait(until_told)
    expect told(tab) == quill_news(name)
    wait(until_next)
    tab.press("p")
  }
}

test "with no swap, repeats stay untold" {
  set_time_limit(120s)
  tab = open_game()
  tab.click("Pull the lever")
  wait(7s)
  for _ in 7..=15 {
    expect told(tab) == quill_news("Edie")
    wait(1s)
  }
}

test "a pop is told even if other news comes at the same moment, on a laptop and on a phone" {
  set_time_limit(120s)
  (width, height) = each((1280, 640), (390, 664))
  tab = open_game("/?boat=jumble&team=-tuba-cape-balloons.hedgehog-balloons.chicken--")
  tab.resize(width, height)
  tab.click("Pull the lever")
  expect becomes_true(7s, () => drawn_on(tab, 3) == "hedgehog")
  expect told(tab) == [
    "A quill from Dev pops Dev’s balloons.",
    "A quill from Dev pops Edie’s balloons.",
    "A quill from Dev sends Edie into a flap.",
  ]
  wait(1500ms)
  expect told(tab).last() == "A quill from Dev sends Edie into a flap."
  expect told(tab).size == if width == 390 { 1 } else { 2 }
}

test "the countdown says who's in the way, and then who was hit" {
  set_time_limit(120s)
  tab = open_game()
  tab.click("Pull the lever")
  wait(18800ms)

  // Edie hangs beside the funnel, but her half of the rope to Dev crosses it.
  expect tab.texts(css(".countdown > *"))
    == ["The Puffin is 3 seconds away", "Dev and Edie are in her way."]
  wait(3s)
  expect tab.is_visible("The Puffin has hit Dev!")
}
