import test_tabs { BrowserTab, css, role, wait }

import ./helpers { in_hand, in_heap, open_game, open_on_small_laptop, square }

with test_tabs

fn expect_advice_clear_of_pieces(tab: BrowserTab, piece: Piece) {
  expect tab.texts(role(:tooltip)) == [advice_on(piece)]
  tip = tab.bounding_box(role(:tooltip))
  for box in tab.bounding_boxes(css(".runner, .scene [data-piece]")) {
    expect not tip.overlaps(box)
  }

  // A piece that has scrolled behind the picture can't be covered there.
  picture = tab.bounding_box(css(".stage"))
  if tip.x + tip.width > picture.width or tip.y + tip.height > picture.y + picture.height {
    for box in tab.bounding_boxes(css(".piece")) { expect not tip.overlaps(box) }
  }
}

test "a tip covers no piece, and the first click on the piece above picks it up" {
  set_time_limit(120s)
  (address, rested_on, clicked) = each(
    ("/", Piece.tuba, Piece.armor),
    ("/?boat=jumble", Piece.hedgehog, Piece.armor),
    ("/?boat=jumble", Piece.tuba, Piece.hedgehog),
    ("/?boat=jumble", Piece.tuba, Piece.armor),
    ("/?boat=jumble", Piece.tuba, Piece.chicken),
  )

  tab = open_on_small_laptop(address)
  tab.click("Undress all")
  tab.hover(in_heap(rested_on))
  wait(1s)
  expect_advice_clear_of_pieces(tab, rested_on)
  tab.click(in_heap(clicked))
  expect in_hand(tab) == tab.name_of(in_heap(clicked))
}

// Reaching a piece may scroll it into view. A scroll hides a tip until the pointer comes again, and
// the browser may report it after the pointer has arrived, so then the pointer comes again.
fn rest_on(tab: BrowserTab, piece: Piece) {
  before = tab.bounding_box(css("#heap"))
  tab.hover(in_heap(piece))
  if tab.bounding_box(css("#heap")) == before { return }
  tab.hover(css(".stage"))
  wait(500ms)
  tab.hover(in_heap(piece))
}

test "in any window, each tip is in sight and clear of every piece, by pointer or by keyboard" {
  set_time_limit(240s)
  (width, height, scrolled) =
    each((1280, 640, 0.0), (844, 390, 0.0), (844, 390, 170.0), (390, 664, 0.0), (640, 360, 50.0))
  tab = open_game("/?boat=jumble&team={List.filled(7, "umbrella.cape").join("-")}")
  tab.resize(width, height)
  tab.scroll_by(css(".panel"), 0, scrolled)
  wait(500ms)
  for piece in Piece.all {
    if Int(piece) % 3 == 2 {
      tab.press("shift")
      tab.focus(in_heap(piece))
    } else {
      rest_on(tab, piece)
    }

    wait(500ms)
    expect_advice_clear_of_pieces(tab, piece)
    tip = tab.bounding_box(role(:tooltip))
    expect 0.0 <= tip.x <= F64(width) - tip.width and 0.0 <= tip.y <= F64(height) - tip.height
  }
}

test "a press goes through a tip to what's under it, and no tip covers a piece that's dragged" {
  set_time_limit(120s)
  tab = open_on_small_laptop()
  tab.press("shift")
  tab.focus(in_heap(:umbrella))
  wait(1s)

  // This step fails if anything but the list of pennants is at that point.
  (tip, goals) = (tab.bounding_box(role(:tooltip)), tab.bounding_box(css(".goals")))
  expect tip.overlaps(goals)
  tab.point_at(css(".goals"), tip.x + tip.width / 2.0 - goals.x, tip.y + 2.0 - goals.y)

  tab.hover(square(1, :prop))
  tab.pointer_down()
  tab.hover(in_heap(:cape))
  wait(1s)
  expect tab.count(css(".dragged")) == 1 and not tab.is_visible(role(:tooltip))
}
