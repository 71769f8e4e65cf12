// Checks presses and drops against a slow model of what's seen, which reads the shapes back from
// the page and knows a piece only by its brush marks.
import random
import test_tabs { BrowserTab, css }

import ./art/helpers as art { encloses, outlines_of, sketches_of }
import ./helpers { in_hand, in_heap, paused_at, point_at, transformed }
import ./rules/vector { Vector }
import ./rules/wardrobe { Piece, Runner, everyone, names }

with test_tabs

// A part that's no piece is the runner's body.
data Part { runner: Runner, piece: Piece? }
data Mark { part: Part, outline: List<Vector> }

fn piece_drawn_by(path: Str) -> Piece? {
  Piece.all.first_where(piece => {
    sketches_of(piece).any(sketch => sketch.layers.any(layer => layer.path == path))
  })
}

fn children(tab: BrowserTab, selector: Str) -> List<Text> {
  List.filled_by(tab.count(css("{selector} > *")), i => "{selector} > :nth-child({i + 1})")
}

fn marks_in(tab: BrowserTab, selector: Str, runner: Runner, around: Str) -> List<Mark> {
  if tab.attribute(css(selector), "d") is some(path) {
    if tab.attribute(css(selector), "class") == "gap" { return [] }
    part = Part { runner, piece: piece_drawn_by(path) }
    return outlines_of(path)
      .map(outline => Mark { part, outline: outline.map(corner => transformed(corner, around)) })
  }

  transform = around + (tab.attribute(css(selector), "transform") else "")
  children(tab, selector).flat_map(child => marks_in(tab, child, runner, transform))
}

// The team's marks, in the order that they're painted.
fn read_marks(tab: BrowserTab) -> List<Mark> {
  places = everyone.map(runner => tab.attribute(css("[data-runner='{runner}']"), "transform"))
  var marks = List<Mark>()
  for child in children(tab, ".scene") {
    runner = places.find(tab.attribute(css(child), "transform")) else continue
    marks.append(marks_in(tab, child, runner, ""))
  }

  marks
}

fn seen_at(marks: [Mark], place: Vector) -> Part? {
  marks.last_where(mark => encloses(mark.outline, place))?.part
}

// Two places near the edges of each body and piece, with what's on top there. A pointer is only
// good to a pixel or so, so they're all that far from anything else.
fn sample(marks: [Mark], seed: Int) -> List<(Vector, Part)> {
  var dice = random.new(seed), places = List<(Vector, Part)>()
  for part in Set.of(marks.map(mark => mark.part)) {
    corners = marks.filter(mark => mark.part == part).flat_map(mark => mark.outline)
    var found = 0
    for _ in 0..100 {
      place = corners[dice.below(corners.size)] + Vector(4, 0).turned(360.0 * dice.float())
      seen = seen_at(marks, place) else continue
      if every i in 0..8 {
        seen_at(marks, place + Vector(2, 0).turned(45.0 * F64(i))) == seen
      } {
        places.push((place, seen))
        found += 1
      }

      if found == 2 { break }
    }
  }

  places
}

const motley = "/?boat=jumble&team=tuba.hedgehog-pepper.cape-balloons.chicken-umbrella.cape-magnet.chicken-umbrella.armor-hedgehog"

// Each has a sight that shows that the pieces are up to something.
table moment(number: Int) -> (Str, Duration, Str) {
  0    => (motley, 0s, ".runner")
  1    => (motley, 5500ms, ".full-cape")
  2    => (motley, 6500ms, ".flipped")
  else => ("/?boat=jumble&team=tuba-balloons.cape-chicken-tuba-pepper-umbrella.hedgehog-", 5400ms, "[data-reaction=flap]")
}

test "a hover, a press or a drop reaches whatever is drawn on top there" {
  set_time_limit(240s)
  number = each(0..4)
  (address, time, sight) = moment(number)
  tab = paused_at(address, time)
  expect tab.count(css(sight)) > 0
  places = sample(read_marks(tab), number)
  expect places.size >= 25
  for (place, seen) in places {
    point_at(tab, place)
    expect tab.attribute(css(".target.hovered"), "id") == "target-{seen.runner}"
    tab.pointer_down()
    tab.pointer_up()
    if seen.piece is some(piece) {
      expect in_hand(tab) == "{names[seen.runner]}’s {piece.slot.name}: {piece.label}"
    } else if tab.count(css("#column-{seen.runner} .square svg")) == 0 {
      expect in_hand(tab) == "nothing"
    } else {
      expect in_hand(tab).starts_with(names[seen.runner])
    }

    tab.press("escape")
  }

  tab.hover(in_heap(:umbrella))
  tab.pointer_down()
  for (place, seen) in places {
    point_at(tab, place)
    expect tab.attribute(css(".target.aimed"), "id") == "target-{seen.runner}"
  }
}
