import test_tabs { BrowserTab, css }

import ./helpers {
  choose, give, go_on_to_finish, hand_over, in_hand, in_heap, open_game, opening_team, peg,
  put_in_heap, team_drawn, tuba_link,
}
import ./rules/wardrobe { Piece }

with test_tabs

const plain_team = "------"

fn left_in_heap(tab: BrowserTab, pieces: [Piece]) -> Text {
  pieces.map(piece => tab.texts(in_heap(piece))[0]).join(" ")
}

test "Undress all is taken back in one go, and the result is saved" {
  tab = open_game()
  expect tab.is_disabled("Undo")
  tab.click("Undress all")
  tab.click("Undress all")
  tab.click("Undo")
  expect team_drawn(tab) == opening_team and tab.is_disabled("Undo")
  expect left_in_heap(tab, [:balloons, :umbrella, :tuba, :cape, :hedgehog, :armor])
    == "×2 ×1 ×0 ×0 ×0 ×0"
  tab.reload()
  expect team_drawn(tab) == opening_team
}

test "the keys take back one change at a time, latest first" {
  set_time_limit(120s)
  other_key = each("ctrl+z", "meta+z")
  tab = open_game()
  give(tab, 1, :umbrella)
  hand_over(tab, 2, 3, :suit)
  put_in_heap(tab, 4, :suit)
  tab.press("ctrl+shift+z")
  expect team_drawn(tab) == "-umbrella-hedgehog-cape-balloons--"
  tab.press("u")
  expect team_drawn(tab) == "-umbrella-hedgehog-cape-balloons armor--"
  tab.press(other_key)
  expect team_drawn(tab) == "-umbrella-cape-hedgehog-balloons armor--"
  for _ in 0..2 {
    tab.press("u")
    expect team_drawn(tab) == opening_team and left_in_heap(tab, [:umbrella, :tuba]) == "×1 ×0"
  }
}

test "Undo skips a move that changed nothing, and lets go of a piece unless it's disabled" {
  set_time_limit(120s)
  tab = open_game()
  give(tab, 0, :balloons)
  give(tab, 0, :balloons)
  tab.click(peg(1, :prop))
  tab.press("u")
  expect in_hand(tab) == "nothing" and team_drawn(tab) == opening_team
  expect left_in_heap(tab, [:balloons]) == "×2" and tab.is_disabled("Undo")
  tab.click(peg(1, :prop))
  tab.press("u")
  tab.press("ctrl+z")
  expect in_hand(tab) == "Bert’s prop: tuba"
}

test "Undo ends a drag, or a press that would have become one" {
  set_time_limit(120s)
  is_lifted = each(true, false)
  tab = open_game()
  give(tab, 0, :umbrella)
  tab.hover(peg(1, :prop))
  tab.pointer_down()
  if is_lifted { tab.hover(peg(5, :prop)) }
  expect tab.count(css(".dragged")) == (if is_lifted { 1 } else { 0 })
  tab.press("u")
  tab.hover(peg(6, :prop))
  expect tab.count(css(".dragged, .aimed")) == 0
  tab.pointer_up()
  expect team_drawn(tab) == opening_team and in_hand(tab) == "nothing"
}

test "a change on the closed bridge can be undone after a crossing, but not during it" {
  set_time_limit(120s)
  tab = open_game()
  tab.click("Undress all")
  tab.click("Pull the lever")
  tab.press("u")
  expect tab.is_disabled("Undo") and team_drawn(tab) == plain_team
  go_on_to_finish(tab)
  tab.press("u")
  expect tab.is_disabled("Undo") and team_drawn(tab) == plain_team
  tab.click("Watch again")
  tab.press("u")
  expect tab.is_disabled("Undo") and team_drawn(tab) == plain_team
  tab.click("Start over")
  tab.click("Undo")
  expect team_drawn(tab) == opening_team
}

test "another boat, a reload or a link forgets the changes, but the same boat doesn't" {
  set_time_limit(120s)
  tab = open_game()
  tab.click("Undress all")
  choose(tab, :tug)
  expect tab.is_enabled("Undo")
  choose(tab, :paddler)
  expect tab.is_disabled("Undo")
  choose(tab, :tug)
  expect team_drawn(tab) == plain_team and tab.is_disabled("Undo")
  give(tab, 6, :tuba)
  tab.reload()
  expect team_drawn(tab) == "------tuba" and tab.is_disabled("Undo")
  give(tab, 0, :cape)
  tab.visit(helpers.team_link)
  expect tab.is_disabled("Undo")
}

test "undoing goes back to a link's team, which is saved, and takes a copied link out of the address" {
  set_time_limit(120s)
  tab = open_game(tuba_link)
  give(tab, 1, :cape)
  tab.click("Copy link")
  tab.click("Undo")
  expect team_drawn(tab) == "tuba------" and tab.address() == "/"
  tab.reload()
  expect team_drawn(tab) == "tuba------"
}

test "each tab undoes its own changes" {
  set_time_limit(120s)
  (first, second) = (open_game(), open_game())
  give(first, 0, :umbrella)
  give(second, 6, :balloons)
  give(first, 5, :balloons)
  second.click("Undo")
  first.click("Undo")
  expect team_drawn(first) == "umbrella" + opening_team and team_drawn(second) == opening_team
  second.reload()
  expect team_drawn(second) == "umbrella" + opening_team
}

test "a double click undoes twice, and the keys still work once the button is disabled" {
  set_time_limit(120s)
  tab = open_game()
  expect tab.bounding_box("Undo").x > tab.bounding_box("Undress all").x
  give(tab, 0, :umbrella)
  tab.click("Undress all")
  tab.double_click("Undo")
  expect team_drawn(tab) == opening_team and tab.is_disabled("Undo")
  tab.press("l")
  expect tab.is_visible("Pause")
}
