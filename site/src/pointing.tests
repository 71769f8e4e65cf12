// Whom and what a press or a drop reaches.
import random
import test_tabs { BrowserTab, becomes_true, css, wait }

import ./art/helpers as art { encloses, outlines_of, sketches_of }
import ./helpers {
  click_at, drawn_on, in_hand, in_heap, on_runner, open_game, open_on_small_laptop, paused_at,
  place_of, point_at, square, transformed, waist_of,
}
import ./rules/vector { Vector }
import ./rules/wardrobe { Piece, Runner, everyone, names }

with test_tabs

test "the bell of Bert's tuba picks up the tuba, from its middle to its right-hand rim" {
  set_time_limit(120s)
  (x, y) = each((54.0, -85.0), (72.0, -70.0))
  tab = open_game()
  click_at(tab, on_runner(tab, 1, x, y))
  expect in_hand(tab) == "Bert’s prop: tuba"
}

test "an umbrella that's dropped or clicked on the rim of Bert's tuba goes to Bert" {
  set_time_limit(120s)
  is_dragged = each(true, false)
  tab = open_game()
  rim = on_runner(tab, 1, 72, -70)
  if is_dragged {
    tab.hover(in_heap(:umbrella))
    tab.pointer_down()
    point_at(tab, rim)
    tab.pointer_up()
  } else {
    tab.click(in_heap(:umbrella))
    click_at(tab, rim)
  }

  expect drawn_on(tab, 1) == "umbrella" and drawn_on(tab, 2) == "cape"
  expect tab.is_visible("tuba, 1 in the heap")
}

test "the tip of a cape, a magnet, a canopy or a comb picks up that piece" {
  set_time_limit(120s)
  (runner, x, y, piece) = each(
    (1, -56.0, -8.0, "Bert’s suit: cape"),
    (2, 63.0, -78.0, "Cleo’s prop: magnet"),
    (3, 66.0, -109.0, "Dev’s prop: umbrella"),
    (5, 4.0, -95.0, "Finn’s suit: chicken suit"),
  )

  tab = open_game("/?boat=jumble&team=pepper-cape-magnet-umbrella-pepper-umbrella.chicken-")
  click_at(tab, on_runner(tab, runner, x, y))
  expect in_hand(tab) == piece
}

test "a cape that has filled over Cleo's head picks up her cape" {
  set_time_limit(120s)
  tab = paused_at("/?boat=jumble&team=-tuba-magnet.cape----", 9s)
  expect tab.count(css(".full-cape")) == 1
  click_at(tab, on_runner(tab, 2, 0, -125))
  expect in_hand(tab) == "Cleo’s suit: cape"
}

test "balloons that are blowing toward a hedgehog pick up the balloons" {
  tab = paused_at("/?boat=tug&team=--tuba-balloons.armor-hedgehog--", 5100ms)
  bunch = waist_of(tab, 3) + place_of(tab, "[data-piece=balloons] .string + g")

  // These are on the right-hand balloon, and on the white between the strings.
  for offset in [Vector(20, 6), Vector(6, 30)] {
    click_at(tab, bunch + offset)
    expect in_hand(tab) == "Dev’s prop: balloons"
    tab.press("escape")
  }
}

test "a gust doesn't block a press on the helmet that it has just bounced off" {
  tab = paused_at("/?boat=tug&team=--tuba-balloons.armor-hedgehog--", 4900ms)
  gust = place_of(tab, "[data-cue=gust]")
  click_at(tab, gust + Vector(15, 0))
  expect in_hand(tab) == "Dev’s suit: armor"
}

test "a finger picks up the tuba by its rim, with a tap or a drag" {
  tab = open_game()
  rim = on_runner(tab, 1, 72, -70)
  tab.finger_down(css(".scene"), rim.x, rim.y)
  tab.finger_up()
  expect in_hand(tab) == "Bert’s prop: tuba"
  tab.press("escape")

  // Dev's spines reach back into the box round Cleo.
  spines = on_runner(tab, 3, -48, -30)
  tab.finger_down(css(".scene"), rim.x, rim.y)
  tab.finger_move(css(".scene"), spines.x, spines.y)
  tab.finger_up()
  expect drawn_on(tab, 3) == "tuba hedgehog" and in_hand(tab) == "nothing"
}

test "on a body or just near one, a press takes the prop above and in front, and else the suit" {
  set_time_limit(120s)
  tab = open_game("/?boat=jumble&team=---pepper.armor--pepper-cape")
  for (runner, x, y, piece) in [
    (3, 0.0, -160.0, "Dev’s prop: pepper pot"),
    (3, 50.0, 0.0, "Dev’s prop: pepper pot"),
    (3, -35.0, 0.0, "Dev’s suit: armor"),
    (3, 0.0, -21.0, "Dev’s suit: armor"),
    (3, 0.0, -200.0, "nothing"),
    (5, 0.0, -21.0, "Finn’s prop: pepper pot"),
    (6, 0.0, -160.0, "Gus’s suit: cape"),
  ] {
    click_at(tab, waist_of(tab, runner) + Vector(x, y))
    expect in_hand(tab) == piece
    tab.press("escape")
  }
}

test "the shading follows the team under a pointer that's still, and goes when it leaves" {
  set_time_limit(120s)
  (is_dragged, shading) = each((false, ".target.hovered"), (true, ".target.aimed"))
  tab = paused_at("/?boat=tug&team=--tuba-balloons.armor-hedgehog--", 4800ms)
  if is_dragged {
    tab.hover(in_heap(:umbrella))
    tab.pointer_down()
  }

  // This is over Edie's head, where Dev's balloons are about to blow.
  point_at(tab, waist_of(tab, 3) + Vector(90, -110))
  expect tab.attribute(css(".hovered, .target.aimed"), "id") == "target-4"
  tab.press("p")
  expect becomes_true(2s, () => tab.attribute(css(shading), "id") == "target-3")
  tab.hover("Guide")
  expect tab.count(css(".hovered, .aimed")) == 0
}

test "a click on a runner's name gives them nothing, but a drop there does" {
  set_time_limit(120s)
  tab = open_on_small_laptop()
  name = css(".team-sheet small", text: "Ada")
  tab.click(in_heap(:umbrella))
  tab.click(name)
  expect in_hand(tab) == "umbrella, 1 in the heap" and drawn_on(tab, 0) == ""
  tab.press("escape")
  tab.drag(in_heap(:umbrella), name)
  expect in_hand(tab) == "nothing" and drawn_on(tab, 0) == "umbrella"
}

// On a phone, the heap and the team sheet slide beneath the picture as the page is scrolled.
fn open_scrolled_phone() -> BrowserTab {
  tab = open_game()
  tab.resize(390, 664)
  tab.scroll_by(css("html"), 0, 400)
  wait(1s)
  for selector in ["#heap", ".team-sheet"] {
    expect tab.bounding_box(css(selector)).overlaps(tab.bounding_box(css(".stage")))
  }

  tab
}

test "a cape isn't dropped into a heap, or onto a square, that's hidden behind the picture" {
  // The first place is in the sky, and the second is on Gus's back.
  (x, y, wearer) = each((0.0, -450.0, 2), (265.0, -70.0, 6))
  tab = open_scrolled_phone()
  tab.finger_down(css(".scene"), -100, -70)
  tab.finger_move(css(".scene"), x, y)
  tab.finger_up()
  expect drawn_on(tab, wearer) == "cape"
}

test "across a scrolled picture, a drop goes to the runner who's seen there, or else nowhere" {
  set_time_limit(180s)
  tab = open_scrolled_phone()
  var wearer = 2
  for runner in everyone {
    // These are in the sky, under the bridge, and on the runner's back.
    for (y, is_on_runner) in [(-450.0, false), (25.0, false), (-70.0, true)] {
      tab.finger_down(css(".scene"), waist_of(tab, wearer).x, -70)
      tab.finger_move(css(".scene"), waist_of(tab, runner).x - 35.0, y)
      tab.finger_up()
      if is_on_runner { wearer = runner }
      expect tab.name_of(square(wearer, :suit)).ends_with("cape")
    }
  }
}

// The rest checks presses and drops against a slow model of what's seen, which reads the shapes
// back from the page and knows a piece only by its brush marks.

// A part that's no piece is the runner's body.
data Part { runner: Runner, piece: Piece? }
data Mark { part: Part, outline: List<Vector> }

fn piece_drawn_by(path: Str) -> Piece? {
  Piece.all.first_where(piece => {
    sketches_of(piece).any(sketch => sketch.layers.any(layer => layer.path == path))
  })
}

fn children(tab: BrowserTab, selector: Str) -> List<Text> {
  List.filled_by(tab.count(css("{selector} > *")), i => "{selector} > :nth-child({i + 1})")
}

fn marks_in(tab: BrowserTab, selector: Str, runner: Runner, around: Str) -> List<Mark> {
  if tab.attribute(css(selector), "d") is some(path) {
    if tab.attribute(css(selector), "class") == "gap" { return [] }
    part = Part { runner, piece: piece_drawn_by(path) }
    return outlines_of(path)
      .map(outline => Mark { part, outline: outline.map(corner => transformed(corner, around)) })
  }

  transform = around + (tab.attribute(css(selector), "transform") else "")
  children(tab, selector).flat_map(child => marks_in(tab, child, runner, transform))
}

// The team's marks, in the order that they're painted.
fn read_marks(tab: BrowserTab) -> List<Mark> {
  places = everyone.map(runner => tab.attribute(css("[data-runner='{runner}']"), "transform"))
  var marks = List<Mark>()
  for child in children(tab, ".scene") {
    runner = places.find(tab.attribute(css(child), "transform")) else continue
    marks.append(marks_in(tab, child, runner, ""))
  }

  marks
}

fn seen_at(marks: [Mark], place: Vector) -> Part? {
  marks.last_where(mark => encloses(mark.outline, place))?.part
}

// Two places near the edges of each body and piece, with what's on top there. A pointer is only
// good to a pixel or so, so they're all that far from anything else.
fn sample(marks: [Mark], seed: Int) -> List<(Vector, Part)> {
  var dice = random.new(seed), places = List<(Vector, Part)>()
  for part in Set.of(marks.map(mark => mark.part)) {
    corners = marks.filter(mark => mark.part == part).flat_map(mark => mark.outline)
    var found = 0
    for _ in 0..100 {
      place = corners[dice.below(corners.size)] + Vector(4, 0).turned(360.0 * dice.float())
      seen = seen_at(marks, place) else continue
      if every i in 0..8 {
        seen_at(marks, place + Vector(2, 0).turned(45.0 * F64(i))) == seen
      } {
        places.push((place, seen))
        found += 1
      }

      if found == 2 { break }
    }
  }

  places
}

const motley = "/?boat=jumble&team=tuba.hedgehog-pepper.cape-balloons.chicken-umbrella.cape-magnet.chicken-umbrella.armor-hedgehog"

// Each has a sight that shows that the pieces are up to something.
table moment(number: Int) -> (Str, Duration, Str) {
  0    => (motley, 0s, ".runner")
  1    => (motley, 5500ms, ".full-cape")
  2    => (motley, 6500ms, ".flipped")
  else => ("/?boat=jumble&team=tuba-balloons.cape-chicken-tuba-pepper-umbrella.hedgehog-", 5400ms, "[data-reaction=flap]")
}

test "a hover, a press or a drop reaches whatever is drawn on top there" {
  set_time_limit(240s)
  number = each(0..4)
  (address, time, sight) = moment(number)
  tab = paused_at(address, time)
  expect tab.count(css(sight)) > 0
  places = sample(read_marks(tab), number)
  expect places.size >= 25
  for (place, seen) in places {
    point_at(tab, place)
    expect tab.attribute(css(".target.hovered"), "id") == "target-{seen.runner}"
    tab.pointer_down()
    tab.pointer_up()
    if seen.piece is some(piece) {
      expect in_hand(tab) == "{names[seen.runner]}’s {piece.slot.name}: {piece.label}"
    } else if tab.count(css("#column-{seen.runner} .square svg")) == 0 {
      expect in_hand(tab) == "nothing"
    } else {
      expect in_hand(tab).starts_with(names[seen.runner])
    }

    tab.press("escape")
  }

  tab.hover(in_heap(:umbrella))
  tab.pointer_down()
  for (place, seen) in places {
    point_at(tab, place)
    expect tab.attribute(css(".target.aimed"), "id") == "target-{seen.runner}"
  }
}
