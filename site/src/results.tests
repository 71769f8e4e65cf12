import test_tabs { css, wait }

import ./helpers {
  give, in_heap, open_game, open_on_small_laptop, pennants_listed, place_of, run_to_finish, square,
  waist_of,
}

with test_tabs

test "the README's way over the first boat wins one pennant, and plenty of confetti" {
  set_time_limit(120s)
  tab = open_on_small_laptop()
  for runner in [2, 3] { give(tab, runner, :balloons) }

  tab.click(square(3, :suit))
  tab.click(in_heap(:hedgehog))
  run_to_finish(tab)
  expect tab.is_visible("Clean over!")
  expect tab.is_visible("All seven cleared the Puffin, and finish bone dry.")
  expect pennants_listed(tab) == ["Clear the boat"] and tab.count(css(".confetti path")) == 90
}

test "the opening team finishes with less confetti" {
  set_time_limit(120s)
  tab = open_on_small_laptop()
  run_to_finish(tab)
  expect tab.count(css(".confetti path")) == 20
}

test "the finish line tells seven links of a chain at most, and offers the next boat if there's one" {
  set_time_limit(120s)
  (address, opening, sentences, ending, buttons) = each(
    (
      "/?boat=jumble&team=-balloons-tuba-cape-pepper-umbrella.cape-armor",
      "A chain of 10: ",
      8,
      "The echo off Gus fills Finn’s cape. And so on.",
      "Watch again, Try again",
    ),
    (
      "/?boat=liner&team=-umbrella-tuba-cape-pepper-balloons-armor",
      "A chain of 7: ",
      7,
      "The echo off Gus blows Finn’s balloons aside.",
      "Watch again, Try again, Next boat",
    ),
  )

  tab = open_on_small_laptop(address)
  run_to_finish(tab)
  chain = tab.texts(css(".longest-chain"))[0]
  expect chain.starts_with(opening) and chain.ends_with(ending)
  expect chain.bytes.count(byte => byte == '.') == sentences
  expect tab.texts(css(".controls button")).join(", ") == buttons
}

test "a dunked team still crosses the line, dripping" {
  set_time_limit(120s)
  tab = open_game()
  run_to_finish(tab)
  wait(4s)
  expect tab.texts(css(".results p")) == [
    "The Puffin hit Dev, so all seven finish dripping ink.",
    "A chain of 5: Bert blows the tuba. Bert’s tuba fills Cleo’s cape. Cleo swings into Dev. A bump from Cleo makes Dev bristle. A quill from Dev pops Edie’s balloons.",
  ]
  expect tab.count(css(".dripping")) == 7
  for runner in 0..7 {
    expect waist_of(tab, runner).x > place_of(tab, ".finish-post").x
  }
}

test "only those who were dunked drip" {
  tab = open_game("/?boat=liner&team=balloons-balloons-----armor")
  run_to_finish(tab)
  expect tab.has_text(css(".results"), "so Gus finishes dripping ink.")
  expect tab.count(css(".dripping")) == 1 and tab.count(css("[data-runner='6'] .dripping")) == 1
}
