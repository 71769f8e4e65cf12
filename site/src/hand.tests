import test_tabs { BrowserTab, css, wait }

import ./helpers { click_at, drawn_on, in_hand, in_heap, open_game, paused_at, place_of, point_at, waist_of }
import ./rules/vector { Vector }

with test_tabs

// Where a point of a runner's drawing is in the picture, as they lean now.
fn on_runner(tab: BrowserTab, runner: Int, x: F64, y: F64) -> Vector {
  transform = tab.attribute(css(".runner[data-runner='{runner}']"), "transform") else ""
  lean = transform.split_text("rotate(").list()[1].cut(')').0.to_float() else panic("no lean")
  waist_of(tab, runner) + Vector(x, y).turned(lean)
}

test "the bell of Bert's tuba picks up the tuba, from its middle to its right-hand rim" {
  (x, y) = each((54.0, -85.0), (72.0, -70.0))
  tab = open_game()
  click_at(tab, on_runner(tab, 1, x, y))
  expect in_hand(tab) == "Bert’s prop: tuba"
}

test "an umbrella that's dropped or clicked on the rim of Bert's tuba goes to Bert" {
  is_dragged = each(true, false)
  tab = open_game()
  rim = on_runner(tab, 1, 72, -70)
  if is_dragged {
    tab.hover(in_heap(:umbrella))
    tab.pointer_down()
    point_at(tab, rim)
    tab.pointer_up()
  } else {
    tab.click(in_heap(:umbrella))
    click_at(tab, rim)
  }

  expect drawn_on(tab, 1) == "umbrella" and drawn_on(tab, 2) == "cape"
  expect tab.is_visible("tuba, 1 in the heap")
}

test "the tip of a cape, a magnet, a canopy or a comb picks up that piece" {
  (runner, x, y, piece) = each(
    (1, -56.0, -8.0, "Bert’s suit: cape"),
    (2, 63.0, -78.0, "Cleo’s prop: magnet"),
    (3, 66.0, -109.0, "Dev’s prop: umbrella"),
    (5, 4.0, -95.0, "Finn’s suit: chicken suit"),
  )

  tab = open_game("/?boat=jumble&team=pepper-cape-magnet-umbrella-pepper-umbrella.chicken-")
  click_at(tab, on_runner(tab, runner, x, y))
  expect in_hand(tab) == piece
}

test "a cape that has filled over Cleo's head picks up her cape" {
  tab = paused_at("/?boat=jumble&team=-tuba-magnet.cape----", 9s)
  expect tab.count(css(".full-cape")) == 1
  click_at(tab, on_runner(tab, 2, 0, -125))
  expect in_hand(tab) == "Cleo’s suit: cape"
}

test "balloons that are blowing toward a hedgehog pick up the balloons" {
  tab = paused_at("/?boat=tug&team=--tuba-balloons.armor-hedgehog--", 5100ms)
  bunch = waist_of(tab, 3) + place_of(tab, "[data-piece=balloons] .string + g")
  click_at(tab, bunch + Vector(20, 6))
  expect in_hand(tab) == "Dev’s prop: balloons"
}
