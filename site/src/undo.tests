import test_tabs { BrowserTab, becomes_true, css, wait }

import ./helpers {
  choose, drawn_on, give, go_on_to_finish, go_to, hand_over, in_hand, in_heap, moment_shown,
  open_game, open_on_small_laptop, open_on_touch_screen, opening_team, paused_at, pennants_listed,
  put_in_heap, rescue_link, square, team_drawn, team_link, tuba_link, watching,
}
import ./rules/heats { Heat }
import ./rules/wardrobe { Piece }

with test_tabs

const plain_team = "------"
const puffin_link = "/?boat=tug&team=tuba------"

fn left_in_heap(tab: BrowserTab, pieces: [Piece]) -> Text {
  pieces.map(piece => tab.texts(in_heap(piece))[0]).join(" ")
}

test "Undress all is taken back in one go, and the result is saved" {
  tab = open_game()
  expect tab.is_disabled("Undo")
  tab.click("Undress all")
  tab.click("Undress all")
  tab.click("Undo")
  expect team_drawn(tab) == opening_team and tab.is_disabled("Undo")
  expect left_in_heap(tab, [:balloons, :umbrella, :tuba, :cape, :hedgehog, :armor])
    == "×2 ×1 ×0 ×0 ×0 ×0"
  tab.reload()
  expect team_drawn(tab) == opening_team
}

test "the keys take back one change at a time, latest first" {
  set_time_limit(120s)
  other_key = each("ctrl+z", "meta+z")
  tab = open_game()
  give(tab, 1, :umbrella)
  hand_over(tab, 2, 3, :suit)
  put_in_heap(tab, 4, :suit)
  tab.press("ctrl+shift+z")
  expect team_drawn(tab) == "-umbrella-hedgehog-cape-balloons--"
  tab.press("u")
  expect team_drawn(tab) == "-umbrella-hedgehog-cape-balloons armor--"
  tab.press(other_key)
  expect team_drawn(tab) == "-umbrella-cape-hedgehog-balloons armor--"
  for _ in 0..2 {
    tab.press("u")
    expect team_drawn(tab) == opening_team and left_in_heap(tab, [:umbrella, :tuba]) == "×1 ×0"
  }
}

test "Undo skips a move that changed nothing, and lets go of a piece unless it's disabled" {
  set_time_limit(120s)
  tab = open_game()
  give(tab, 0, :balloons)
  give(tab, 0, :balloons)
  tab.click(square(1, :prop))
  tab.press("u")
  expect in_hand(tab) == "nothing" and team_drawn(tab) == opening_team
  expect left_in_heap(tab, [:balloons]) == "×2" and tab.is_disabled("Undo")
  tab.click(square(1, :prop))
  tab.press("u")
  tab.press("ctrl+z")
  expect in_hand(tab) == "Bert’s prop: tuba"
}

test "Undo ends a drag, or a press that would have become one" {
  set_time_limit(120s)
  is_lifted = each(true, false)
  tab = open_game()
  give(tab, 0, :umbrella)
  tab.hover(square(1, :prop))
  tab.pointer_down()
  if is_lifted { tab.hover(square(5, :prop)) }
  expect tab.count(css(".dragged")) == (if is_lifted { 1 } else { 0 })
  tab.press("u")
  tab.hover(square(6, :prop))
  expect tab.count(css(".dragged, .aimed")) == 0
  tab.pointer_up()
  expect team_drawn(tab) == opening_team and in_hand(tab) == "nothing"
}

test "a change on the closed bridge can be undone after a crossing, but not during it" {
  set_time_limit(120s)
  tab = open_game()
  tab.click("Undress all")
  tab.click("Pull the lever")
  tab.press("u")
  expect tab.is_disabled("Undo") and team_drawn(tab) == plain_team
  go_on_to_finish(tab)
  tab.press("u")
  expect tab.is_disabled("Undo") and team_drawn(tab) == plain_team
  tab.click("Watch again")
  tab.press("u")
  expect tab.is_disabled("Undo") and team_drawn(tab) == plain_team
  tab.click("Start over")
  tab.click("Undo")
  expect team_drawn(tab) == opening_team
}

test "another boat, a reload or a link forgets the changes, but the same boat doesn't" {
  set_time_limit(120s)
  tab = open_game()
  tab.click("Undress all")
  choose(tab, :tug)
  expect tab.is_enabled("Undo")
  choose(tab, :paddler)
  expect tab.is_disabled("Undo")
  choose(tab, :tug)
  expect team_drawn(tab) == plain_team and tab.is_disabled("Undo")
  give(tab, 6, :tuba)
  tab.reload()
  expect team_drawn(tab) == "------tuba" and tab.is_disabled("Undo")
  give(tab, 0, :cape)
  tab.visit(team_link)
  expect tab.is_disabled("Undo")
}

// Gives Gus the umbrella, and then makes two changes to a link's team for the same boat.
fn with_link_changed_twice() -> BrowserTab {
  tab = open_game()
  give(tab, 6, :umbrella)
  tab.visit(puffin_link)
  give(tab, 1, :cape)
  give(tab, 2, :armor)
  tab
}

test "undoing all the way to a link's team brings back its link, and the team that was saved" {
  set_time_limit(120s)
  tab = with_link_changed_twice()
  tab.click("Copy link")
  tab.click("Undo")
  expect tab.address() == "/"
  tab.click("Undo")
  expect team_drawn(tab) == "tuba------" and tab.is_disabled("Undo")
  expect tab.address() == puffin_link
  tab.reload()
  expect team_drawn(tab) == "tuba------" and tab.is_disabled("Undo")
  tab.visit("/")
  expect team_drawn(tab) == opening_team + "umbrella"
}

test "a change to a link's team that isn't undone replaces the team that was saved" {
  set_time_limit(120s)
  tab = with_link_changed_twice()
  tab.click("Undo")
  tab.visit("/")
  expect team_drawn(tab) == "tuba-cape-----"
}

test "each tab undoes its own changes" {
  set_time_limit(120s)
  (first, second) = (open_game(), open_game())
  give(first, 0, :umbrella)
  give(second, 6, :balloons)
  give(first, 5, :balloons)
  second.click("Undo")
  first.click("Undo")
  expect team_drawn(first) == "umbrella" + opening_team and team_drawn(second) == opening_team
  second.reload()
  expect team_drawn(second) == "umbrella" + opening_team
}

test "a double click undoes twice, and the keys still work once the button is disabled" {
  set_time_limit(120s)
  tab = open_game()
  expect tab.bounding_box("Undo").x > tab.bounding_box("Undress all").x
  give(tab, 0, :umbrella)
  tab.click("Undress all")
  tab.double_click("Undo")
  expect team_drawn(tab) == opening_team and tab.is_disabled("Undo")
  tab.press("l")
  expect tab.is_visible("Pause")
}

test "in midair, swaps are taken back while the team hangs where it is, and the pause holds" {
  set_time_limit(120s)
  tab = paused_at(tuba_link, 10s)
  rope = tab.attribute(css(".rope"), "d")
  give(tab, 3, :balloons)
  hand_over(tab, 0, 6, :prop)
  tab.click("Undo")
  expect team_drawn(tab) == "tuba---balloons---"
  tab.click("Undo")
  wait(2s)
  expect team_drawn(tab) == "tuba------" and left_in_heap(tab, [:balloons]) == "×1"
  expect tab.is_disabled("Undo") and tab.attribute("Pause", "aria-pressed") == "true"
  expect tab.is_visible("The Duchess is 12 seconds away")
  expect tab.attribute(css(".rope"), "d") == rope and tab.stored_keys(:local) == []
}

test "the boat keeps coming at full steam through an undo, which lets go of a piece" {
  set_time_limit(120s)
  tab = paused_at(tuba_link, 2s)
  give(tab, 3, :cape)
  tab.press("f")
  tab.click(square(0, :prop))
  tab.press("u")
  expect in_hand(tab) == "nothing" and team_drawn(tab) == "tuba------"
  expect becomes_true(3s, () => tab.is_visible("The Duchess is 10 seconds away"))
}

test "swaps in midair and changes on the closed bridge are undone apart" {
  set_time_limit(120s)
  tab = open_game()
  give(tab, 0, :umbrella)
  tab.press("l")
  hand_over(tab, 0, 6, :prop)
  for _ in 0..2 { tab.press("u") }

  expect team_drawn(tab) == "umbrella" + opening_team and tab.is_disabled("Undo")
  give(tab, 5, :balloons)
  tab.press("r")
  tab.press("l")
  expect tab.is_disabled("Undo")
  tab.press("r")
  tab.press("u")
  expect team_drawn(tab) == opening_team and tab.is_disabled("Undo")
}

test "Undo is disabled as soon as the boat hits or is through" {
  set_time_limit(120s)
  (address, news) = each(
    ("/", "The Puffin has hit Dev!"),
    ("/?boat=tug&team=--balloons-balloons-balloons--", "The Puffin is through!"),
  )

  tab = paused_at(address, 1s)
  give(tab, 0, :umbrella)
  tab.press("f")
  expect becomes_true(6s, () => tab.is_visible("The Puffin is 1 second away"))
  expect tab.is_enabled("Undo")
  expect becomes_true(2s, () => tab.is_visible(news))
  tab.press("u")
  expect tab.is_disabled("Undo") and drawn_on(tab, 0) == "umbrella"
}

test "after taking over, only the swaps made since then can be undone" {
  set_time_limit(120s)
  tab = open_game(rescue_link)
  go_to(tab, 900)
  expect tab.is_disabled("Undo")
  tab.click("Take over")
  expect tab.is_disabled("Undo")
  give(tab, 2, :umbrella)
  for _ in 0..2 { tab.press("u") }

  expect team_drawn(tab) == "-tuba-balloons cape--balloons armor--" and tab.is_disabled("Undo")
  give(tab, 0, :umbrella)
  go_on_to_finish(tab)
  tab.press("w")
  go_to(tab, 1000)
  tab.press("t")
  expect drawn_on(tab, 0) == "umbrella" and tab.is_disabled("Undo")
}

test "balloons that have burst don't come back, but the piece that they replaced does" {
  set_time_limit(120s)
  (prop, can_undo, worn) = each(("umbrella.", true, "umbrella armor"), ("", false, "armor"))
  tab = paused_at("/?boat=tug&team=-tuba-cape-hedgehog-{prop}armor--", 100ms)
  give(tab, 4, :balloons)
  expect tab.is_enabled("Undo")
  tab.press("p")
  expect becomes_true(9s, () => drawn_on(tab, 4) == "armor")
  expect tab.is_enabled("Undo") == can_undo
  tab.press("u")
  expect drawn_on(tab, 4) == worn and left_in_heap(tab, [:balloons]) == "×2"
  expect tab.is_disabled("Undo")
}

test "an undo in midair is a swap, which a link replays, and which gives no pennant back" {
  set_time_limit(180s)
  tab = watching("/?boat=jumble&team={List.filled(7, "umbrella.armor").join("-")}")
  go_to(tab, 1200)
  tab.press("t")
  put_in_heap(tab, 0, :prop)
  tab.press("u")
  go_on_to_finish(tab)
  expect pennants_listed(tab) == ["Clear the boat"]
  tab.click("Copy link")
  tab.reload()
  tab.press("n")
  expect moment_shown(tab)
    == ("10.00", "Ada puts the umbrella in the heap. Ada takes the umbrella from the heap.")
}

test "on a small laptop, Undo is beside Undress all, and nothing has to be scrolled" {
  set_time_limit(120s)
  tab = open_on_small_laptop()
  tab.click("Mute")
  for heat in Heat.all {
    choose(tab, heat)
    for key in ["escape", "l"] {
      tab.press(key)

      // Holding a piece makes the hint longer.
      tab.click(in_heap(:umbrella))
      (undress, undo) = (tab.bounding_box("Undress all"), tab.bounding_box("Undo"))
      expect undo.y == undress.y and 0.0 < undo.x - undress.x - undress.width < 40.0
      expect undo.y + undo.height <= 640.0 and not tab.overflows_horizontally(css("html, .panel"))
      tab.scroll_by(css(".panel"), 0, 100)
      expect tab.bounding_box("Undo") == undo
    }
  }
}

test "on a phone, a tap undoes, on the closed bridge and in midair" {
  set_time_limit(120s)
  (width, height) = each((390, 664), (320, 568))
  tab = open_on_touch_screen(width, height)
  for target in [
    "Mute", "Undress all", "Undo", "Pull the lever", in_heap(:umbrella), square(1, :prop),
  ] {
    tab.tap(target)

    // Scrolling can bring the next one to the same place, where a tap at once is a double press.
    wait(600ms)
  }

  expect drawn_on(tab, 1) == "umbrella"
  tab.tap("Undo")
  undo = tab.bounding_box("Undo")
  expect team_drawn(tab) == opening_team and not tab.overflows_horizontally(css("html, footer"))
  expect undo.height >= 44.0 and not undo.overlaps(tab.bounding_box(css(".stage")))
}
