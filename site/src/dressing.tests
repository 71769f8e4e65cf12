import test_tabs { BrowserTab, css, role, wait }

import ./helpers {
  drawn_on, give, go_on_to_finish, go_to, in_hand, in_heap, open_game, open_on_small_laptop,
  opening_team, square, team_drawn, time_shown, waist_of,
}

with test_tabs

test "a piece goes from the heap to a runner, on to another, and back" {
  tab = open_game()
  expect tab.texts(css("#heap button")) == ["×2", "×1", "×0", "×0", "×0", "×0"]
  give(tab, 0, :umbrella)
  expect drawn_on(tab, 0) == "umbrella" and tab.texts(in_heap(:umbrella)) == ["×0"]
  tab.click("Ada’s prop: umbrella")
  expect in_hand(tab) == "Ada’s prop: umbrella"
  tab.click("Bert’s suit: none")
  expect drawn_on(tab, 0) == "tuba" and drawn_on(tab, 1) == "umbrella"
  tab.click("Ada’s prop: tuba")
  tab.click(in_heap(:cape))
  expect drawn_on(tab, 0) == "" and tab.is_visible("tuba, 1 in the heap")
}

test "nothing is picked up from an empty pile or square, and a second click puts a piece down" {
  tab = open_game()
  for target in [
    in_heap(:tuba), square(0, :prop), in_heap(:balloons), in_heap(:balloons), square(1, :prop),
    square(1, :prop), square(0, :prop),
  ] {
    tab.click(target)
  }

  expect in_hand(tab) == "nothing" and drawn_on(tab, 0) == "" and drawn_on(tab, 1) == "tuba"
}

test "pieces can be dragged onto the picture, between runners and off again" {
  tab = open_game()
  tab.drag(in_heap(:umbrella), css("#target-5"))
  expect drawn_on(tab, 5) == "umbrella"
  tab.drag(css("#target-2"), css("#target-6"))
  expect drawn_on(tab, 2) == "" and drawn_on(tab, 6) == "cape"
  tab.drag(square(4, :suit), css("#heap"))
  expect drawn_on(tab, 4) == "balloons" and in_hand(tab) == "nothing"
}

test "a drag that's dropped in the sky, or interrupted, changes nothing" {
  tab = open_game()
  tab.hover(square(1, :prop))
  tab.pointer_down()
  tab.point_at(css(".scene"), 0, -400)
  expect tab.count(css(".dragged")) == 1
  tab.pointer_up()
  tab.finger_down(square(1, :prop), 10, 10)
  tab.finger_move(css(".scene"), 300, -60)
  expect tab.count(css(".dragged")) == 1
  tab.cancel_touch()
  expect drawn_on(tab, 1) == "tuba"
    and tab.count(css(".dragged")) == 0
    and in_hand(tab) == "nothing"
}

test "a finger can drag a piece from one runner in the picture to another" {
  tab = open_game()
  tab.finger_down(css(".scene"), -100, -70)
  tab.finger_move(css(".scene"), 300, -60)
  tab.finger_up()
  expect drawn_on(tab, 6) == "cape"
}

// On a phone, the heap and the team sheet slide beneath the picture as the page is scrolled.
fn open_scrolled_phone() -> BrowserTab {
  tab = open_game()
  tab.resize(390, 664)
  tab.scroll_by(css("html"), 0, 400)
  wait(1s)
  for selector in ["#heap", ".team-sheet"] {
    expect tab.bounding_box(css(selector)).overlaps(tab.bounding_box(css(".stage")))
  }

  tab
}

test "a cape isn't dropped into a heap, or onto a square, that's hidden behind the picture" {
  // The first place is in the sky, and the second is on Gus's back.
  (x, y, wearer) = each((0.0, -450.0, 2), (265.0, -70.0, 6))
  tab = open_scrolled_phone()
  tab.finger_down(css(".scene"), -100, -70)
  tab.finger_move(css(".scene"), x, y)
  tab.finger_up()
  expect drawn_on(tab, wearer) == "cape"
}

test "across a scrolled picture, a drop goes to the runner who's seen there, or else nowhere" {
  set_time_limit(180s)
  tab = open_scrolled_phone()
  var wearer = 2
  for runner in everyone {
    // These are in the sky, under the bridge, and on the runner's back.
    for (y, is_on_runner) in [(-450.0, false), (25.0, false), (-70.0, true)] {
      tab.finger_down(css(".scene"), waist_of(tab, wearer).x, -70)
      tab.finger_move(css(".scene"), waist_of(tab, runner).x - 35.0, y)
      tab.finger_up()
      if is_on_runner { wearer = runner }
      expect tab.name_of(square(wearer, :suit)).ends_with("cape")
    }
  }
}

test "a swap in midair is felt by the whole team" {
  set_time_limit(120s)
  tab = open_game()
  tab.click(square(1, :prop))
  tab.click(in_heap(:tuba))
  tab.click("Pull the lever")
  wait(12s)
  before = everyone.map(runner => waist_of(tab, runner))
  give(tab, 2, :balloons)
  wait(4s)
  expect waist_of(tab, 2).y < before[2].y - 100.0
  for runner in everyone {
    expect (waist_of(tab, runner) - before[runner]).length() > 2.0
  }
}

test "balloons that burst while they're held can't be handed on" {
  tab = open_game()
  tab.click("Pull the lever")
  wait(5s)
  tab.click("Edie’s prop: balloons")
  wait(4s)
  tab.click(square(6, :prop))
  expect drawn_on(tab, 4) == "armor"
    and drawn_on(tab, 6) == ""
    and tab.texts(in_heap(:balloons)) == ["×2"]
}

fn expect_advice_clear_of_pieces(tab: BrowserTab, piece: Piece) {
  expect tab.texts(role(:tooltip)) == [advice_on(piece)]
  tip = tab.bounding_box(role(:tooltip))
  for box in tab.bounding_boxes(css(".runner, .scene [data-piece]")) {
    expect not tip.overlaps(box)
  }

  // A piece that has scrolled behind the picture can't be covered there.
  picture = tab.bounding_box(css(".stage"))
  if tip.x + tip.width > picture.width or tip.y + tip.height > picture.y + picture.height {
    for box in tab.bounding_boxes(css(".piece")) { expect not tip.overlaps(box) }
  }
}

test "a tip covers no piece, and the first click on the piece above picks it up" {
  set_time_limit(120s)
  (address, rested_on, clicked) = each(
    ("/", Piece.tuba, Piece.armor),
    ("/?boat=jumble", Piece.hedgehog, Piece.armor),
    ("/?boat=jumble", Piece.tuba, Piece.hedgehog),
    ("/?boat=jumble", Piece.tuba, Piece.armor),
    ("/?boat=jumble", Piece.tuba, Piece.chicken),
  )

  tab = open_on_small_laptop(address)
  tab.click("Undress all")
  tab.hover(in_heap(rested_on))
  wait(1s)
  expect_advice_clear_of_pieces(tab, rested_on)
  tab.click(in_heap(clicked))
  expect in_hand(tab) == tab.name_of(in_heap(clicked))
}

// Reaching a piece may scroll it into view. A scroll hides a tip until the pointer comes again, and
// the browser may report it after the pointer has arrived, so then the pointer comes again.
fn rest_on(tab: BrowserTab, piece: Piece) {
  before = tab.bounding_box(css("#heap"))
  tab.hover(in_heap(piece))
  if tab.bounding_box(css("#heap")) == before { return }
  tab.hover(css(".stage"))
  wait(500ms)
  tab.hover(in_heap(piece))
}

test "in any window, each tip is in sight and clear of every piece, by pointer or by keyboard" {
  set_time_limit(240s)
  (width, height, scrolled) =
    each((1280, 640, 0.0), (844, 390, 0.0), (844, 390, 170.0), (390, 664, 0.0), (640, 360, 50.0))
  tab = open_game("/?boat=jumble&team={List.filled(7, "umbrella.cape").join("-")}")
  tab.resize(width, height)
  tab.scroll_by(css(".panel"), 0, scrolled)
  wait(500ms)
  for piece in Piece.all {
    if Int(piece) % 3 == 2 {
      tab.press("shift")
      tab.focus(in_heap(piece))
    } else {
      rest_on(tab, piece)
    }

    wait(500ms)
    expect_advice_clear_of_pieces(tab, piece)
    tip = tab.bounding_box(role(:tooltip))
    expect 0.0 <= tip.x <= F64(width) - tip.width and 0.0 <= tip.y <= F64(height) - tip.height
  }
}

test "a press goes through a tip to what's under it, and no tip covers a piece that's dragged" {
  set_time_limit(120s)
  tab = open_on_small_laptop()
  tab.press("shift")
  tab.focus(in_heap(:umbrella))
  wait(1s)

  // This step fails if anything but the list of pennants is at that point.
  (tip, goals) = (tab.bounding_box(role(:tooltip)), tab.bounding_box(css(".goals")))
  expect tip.overlaps(goals)
  tab.point_at(css(".goals"), tip.x + tip.width / 2.0 - goals.x, tip.y + 2.0 - goals.y)

  tab.hover(square(1, :prop))
  tab.pointer_down()
  tab.hover(in_heap(:cape))
  wait(1s)
  expect tab.count(css(".dragged")) == 1 and not tab.is_visible(role(:tooltip))
}

fn hint(tab: BrowserTab) -> Text { tab.texts(css(".hint"))[0] }

test "the hint follows what's held, and one pile's piece takes the place of another's" {
  set_time_limit(120s)
  tab = open_on_small_laptop()
  tab.click(in_heap(:umbrella))
  expect hint(tab)
    == "Who gets it? An umbrella soars in a funnel’s steam, unless a gust turns it inside out."
  tab.click(in_heap(:balloons))
  expect in_hand(tab) == "balloons, 2 in the heap"
  tab.click(in_heap(:tuba))
  expect in_hand(tab) == "nothing"
  tab.click(square(1, :prop))
  expect hint(tab).starts_with("To a runner, or the heap?")
  expect team_drawn(tab) == opening_team and tab.is_disabled("Undo")
}

test "the hint says what can be done in midair, at the finish line and in a replay" {
  set_time_limit(120s)
  tab = open_on_small_laptop()
  tab.click("Pull the lever")
  expect hint(tab) == "Swap pieces while they hang. Time slows down while you’re holding one."
  go_on_to_finish(tab)
  expect hint(tab)
    == "The same outfits always play out alike, so change one thing and see what it does."
  tab.click("Watch again")
  expect hint(tab) == "This is a replay. Take over to swap pieces, and play on from this moment."
  go_to(tab, 2555)
  expect time_shown(tab) == "21.29"
  expect hint(tab) == "This is a replay. Go back to before the outcome to take over."
}
