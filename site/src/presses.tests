// Clicks and drags, and how they're told apart.
import random
import test_tabs { BrowserTab, becomes_true, css, wait }

import ./helpers {
  drawn_on, give, in_hand, in_heap, on_runner, open_game, open_on_small_laptop, opening_team,
  paused_at, point_at, rescue_link, square, team_drawn,
}
import ./rules/vector { Vector }

with test_tabs

test "pieces can be dragged onto the picture, between runners and off again" {
  tab = open_game()
  tab.drag(in_heap(:umbrella), css("#target-5"))
  expect drawn_on(tab, 5) == "umbrella"
  tab.drag(css("#target-2"), css("#target-6"))
  expect drawn_on(tab, 2) == "" and drawn_on(tab, 6) == "cape"
  tab.drag(square(4, :suit), css("#heap"))
  expect drawn_on(tab, 4) == "balloons" and in_hand(tab) == "nothing"
}

test "a drag that's dropped in the sky, or interrupted, changes nothing" {
  tab = open_game()
  tab.hover(square(1, :prop))
  tab.pointer_down()
  tab.point_at(css(".scene"), 0, -400)
  expect tab.count(css(".dragged")) == 1
  tab.pointer_up()
  tab.finger_down(square(1, :prop), 10, 10)
  tab.finger_move(css(".scene"), 300, -60)
  expect tab.count(css(".dragged")) == 1
  tab.cancel_touch()
  expect drawn_on(tab, 1) == "tuba"
    and tab.count(css(".dragged")) == 0
    and in_hand(tab) == "nothing"
}

test "a finger can drag a piece from one runner in the picture to another" {
  tab = open_game()
  tab.finger_down(css(".scene"), -100, -70)
  tab.finger_move(css(".scene"), 300, -60)
  tab.finger_up()
  expect drawn_on(tab, 6) == "cape"
}

test "a click picks up the cape that it began on, though that fills and swings away meanwhile" {
  tab = paused_at("/?boat=jumble&team=-tuba-magnet.cape----", 4500ms)
  point_at(tab, on_runner(tab, 2, -34, -10))
  tab.pointer_down()
  tab.press("p")
  expect becomes_true(1s, () => tab.count(css(".full-cape")) == 1)
  wait(500ms)
  tab.pointer_up()
  expect in_hand(tab) == "Cleo’s suit: cape"
}

test "a click is called off by sliding away from the runner, and not by sliding along them" {
  tab = open_game()
  tab.click(in_heap(:umbrella))
  for (y, worn) in [(-400.0, ""), (-60.0, "umbrella")] {
    point_at(tab, on_runner(tab, 0, 0, -21))
    tab.pointer_down()
    point_at(tab, on_runner(tab, 0, 0, y))
    tab.pointer_up()
    expect drawn_on(tab, 0) == worn and drawn_on(tab, 1) == "tuba"
  }
}

test "a drag that ends on its own runner leaves the hand empty" {
  tab = open_game()
  point_at(tab, on_runner(tab, 1, 54, -85))
  tab.pointer_down()
  point_at(tab, on_runner(tab, 1, 0, -21))
  tab.pointer_up()
  expect drawn_on(tab, 1) == "tuba" and in_hand(tab) == "nothing"
}

test "a click that slips off the rim of the tuba is still a click on the tuba" {
  set_time_limit(120s)
  (is_holding, hand, worn) =
    each((false, "Bert’s prop: tuba", "tuba"), (true, "nothing", "umbrella"))
  tab = open_game()
  if is_holding { tab.click(in_heap(:umbrella)) }
  rim = on_runner(tab, 1, 62, -88)
  point_at(tab, rim)
  tab.pointer_down()
  point_at(tab, rim + Vector(5, -5))
  tab.pointer_up()
  expect (in_hand(tab), drawn_on(tab, 1), drawn_on(tab, 2)) == (hand, worn, "cape")
}

// This is in the window's pixels, as are the points of a press.
fn middle_of(tab: BrowserTab, target: Str) -> Vector {
  box = tab.bounding_box(target)
  Vector(box.x + box.width / 2.0, box.y + box.height / 2.0)
}

type Device = mouse | finger

// Presses at a point, goes through each of these offsets from it, and lets go at the last.
fn press_along(tab: BrowserTab, device: Device, start: Vector, offsets: [Vector]) {
  page = css("main")
  match device {
    :mouse => {
      tab.point_at(page, start.x, start.y)
      tab.pointer_down()
      for offset in offsets { tab.point_at(page, start.x + offset.x, start.y + offset.y) }

      tab.pointer_up()
    }
    :finger => {
      tab.finger_down(page, start.x, start.y)
      for offset in offsets {
        tab.finger_move(page, start.x + offset.x, start.y + offset.y)
      }

      tab.finger_up()
    }
  }
}

test "a piece that's dragged away and back to where it was pressed isn't left in the hand" {
  set_time_limit(120s)
  target = each(css("[data-runner='1'] [data-piece=tuba]"), square(1, :prop), in_heap(:umbrella))
  tab = open_on_small_laptop()
  press_along(tab, :mouse, middle_of(tab, target), [Vector(0, -200), Vector {}])
  expect in_hand(tab) == "nothing" and team_drawn(tab) == opening_team and tab.is_disabled("Undo")
  tab.click(square(3, :suit))
  expect in_hand(tab) == "Dev’s suit: hedgehog suit"
}

test "a click that slips on the team sheet gives the runner what's held" {
  set_time_limit(120s)
  (device, slip) = (each(Device.mouse, Device.finger), each(5.0, 14.0))
  tab = open_on_small_laptop()
  tab.click(in_heap(:umbrella))
  press_along(tab, device, middle_of(tab, square(1, :prop)), [Vector(slip, 0)])
  expect drawn_on(tab, 1) == "umbrella" and in_hand(tab) == "nothing"
  expect tab.is_visible("tuba, 1 in the heap")
}

test "a click that slips on the heap puts what's held there" {
  tab = open_on_small_laptop()
  tab.click(square(1, :prop))
  press_along(tab, :mouse, middle_of(tab, in_heap(:umbrella)), [Vector(10, 0)])
  expect drawn_on(tab, 1) == "" and in_hand(tab) == "nothing"
  expect tab.is_visible("tuba, 1 in the heap")
}

test "a press that Undo has let go of picks nothing up when it's released" {
  set_time_limit(120s)
  slip = each(0.0, 10.0, 18.0)
  tab = open_on_small_laptop()
  give(tab, 0, :umbrella)
  start = middle_of(tab, square(1, :prop))
  tab.point_at(css("main"), start.x, start.y)
  tab.pointer_down()
  tab.point_at(css("main"), start.x + slip, start.y)
  tab.press("u")
  tab.pointer_up()
  expect in_hand(tab) == "nothing" and team_drawn(tab) == opening_team
}

// What a press is on, and how far to either side of its middle it may begin.
table Surface | leeway: F64 {
  in_picture  | 3.0
  on_sheet    | 18.0
  in_heap     | 18.0
}

// The team and the hand after a click on Bert's tuba, or on the heap's umbrella.
table after_click(surface: Surface, holds_cape: Bool) -> (Str, Str) {
  :in_heap | false => (opening_team, "umbrella, 1 in the heap")
  :in_heap | true  => ("-tuba--hedgehog-balloons armor--", "nothing")
  _        | false => (opening_team, "Bert’s prop: tuba")
  _        | true  => ("-tuba cape--hedgehog-balloons armor--", "nothing")
}

fn any_offset(edit dice: random.Rng, distance: F64) -> Vector {
  Vector(distance, 0).turned(360.0 * dice.float())
}

test "a press is a click just if it stays within 15 pixels, and any drag leaves the hand empty" {
  set_time_limit(240s)
  (surface, device) = (Surface.all[each(0..3)], each(Device.mouse, Device.finger))
  var dice = random.new(Int(surface) * 2 + Int(device))
  tab = open_on_small_laptop()
  for holds_cape in [false, true] {
    for furthest in [0.0, 3.0, 9.0, 14.9, 15.5, 19.0, 60.0] {
      if holds_cape { tab.click(square(2, :suit)) }
      middle = middle_of(tab, match surface {
        :in_picture => css("[data-runner='1'] [data-piece=tuba]")
        :on_sheet => square(1, :prop)
        :in_heap => in_heap(:umbrella)
      })

      // The press ends at its furthest, or comes back to where it began.
      start = middle + Vector(surface.leeway * (2.0 * dice.float() - 1.0), 0)
      comes_back = dice.below(2) == 0
      path = [any_offset(edit dice, min(furthest, 14.0)), any_offset(edit dice, furthest)]
      press_along(tab, device, start, if comes_back { path + [Vector {}] } else { path })

      holding = in_hand(tab)
      if furthest <= 15.0 {
        expect (team_drawn(tab)[..], holding[..]) == after_click(surface, holds_cape)
      } else {
        expect holding == "nothing" and drawn_on(tab, 2).ends_with("cape")
        if comes_back { expect team_drawn(tab) == opening_team }
      }

      expect tab.count(css(".dragged, .team-sheet .aimed")) == 0
      tab.press("escape")
      tab.press("u")
      expect tab.is_disabled("Undo")
    }
  }
}

test "a second finger neither clicks nor ends the first one's drag" {
  set_time_limit(120s)
  tab = open_on_small_laptop()
  (tuba, gus) = (middle_of(tab, square(1, :prop)), middle_of(tab, square(6, :prop)))
  tab.finger_down(css("main"), tuba.x, tuba.y)
  tab.finger_move(css("main"), tuba.x - 200.0, tuba.y)
  tab.finger_down(square(3, :suit), 20, 20, finger: 2)
  tab.finger_up(finger: 2)
  expect in_hand(tab) == "Bert’s prop: tuba" and team_drawn(tab) == opening_team
  tab.finger_move(css("main"), gus.x, gus.y)
  tab.finger_up()
  expect drawn_on(tab, 6) == "tuba" and in_hand(tab) == "nothing"
}

test "a drag that a key or a call cuts short leaves the hand empty, wherever it's released" {
  set_time_limit(120s)
  tab = open_on_small_laptop()
  start = middle_of(tab, in_heap(:balloons))
  for key in ["escape", "h", "1", "u", "l", "r", ""] {
    tab.finger_down(css("main"), start.x, start.y)
    tab.finger_move(css("main"), start.x - 60.0, start.y)
    expect tab.count(css(".dragged")) == 1
    if key == "" {
      tab.cancel_touch()
    } else {
      tab.press(key)
      tab.finger_move(css("main"), start.x, start.y)
      tab.finger_up()
    }

    expect in_hand(tab) == "nothing" and tab.count(css(".dragged, .aimed")) == 0
  }
}

test "a press on an empty square is a click unless it strays off the square" {
  set_time_limit(120s)
  (from, to, worn, hand) = each(
    (18.0, 30.0, "umbrella", "nothing"),
    (-12.0, 12.0, "umbrella", "nothing"),
    (0.0, 45.0, "", "umbrella, 1 in the heap"),
  )

  tab = open_on_small_laptop()
  tab.click(in_heap(:umbrella))
  press_along(tab, :mouse, middle_of(tab, square(5, :prop)) + Vector(from, 0), [
    Vector(to - from, 0),
  ])
  expect (drawn_on(tab, 5), drawn_on(tab, 6)) == (worn, "") and in_hand(tab) == hand
}

test "15 pixels are measured in a straight line, and exactly 15 is still a click" {
  set_time_limit(120s)
  (x, y, hand) = each((9.0, 12.0, "Bert’s prop: tuba"), (11.0, 11.0, "nothing"))
  tab = open_on_small_laptop()
  middle = middle_of(tab, square(1, :prop))
  press_along(tab, :mouse, Vector(middle.x.round(), middle.y.round()), [Vector(x, y)])
  expect in_hand(tab) == hand
}

test "the right button picks nothing up, and the space bar does" {
  tab = open_game()
  tab.right_click(square(1, :prop))
  expect in_hand(tab) == "nothing"
  tab.press_in(square(1, :prop), "space")
  expect in_hand(tab) == "Bert’s prop: tuba"
}

test "a double click on Take over doesn't pick up the piece that takes its place on a phone" {
  set_time_limit(120s)
  tab = open_game(rescue_link)
  tab.resize(390, 800)
  place = middle_of(tab, "Take over")
  tab.double_click("Take over")
  expect tab.is_visible("Pause") and in_hand(tab) == "nothing"
  wait(600ms)
  press_along(tab, :mouse, place, [])
  expect in_hand(tab) == "Edie’s prop: balloons"
}

test "a double click on the lever doesn't press the button that takes its place" {
  tab = open_game()
  expect tab.bounding_box("Pull the lever").width > 200.0
  tab.double_click("Pull the lever")
  expect tab.attribute("Full steam", "aria-pressed") == "false"
}
