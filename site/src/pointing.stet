// What's under the pointer. In the picture the browser is asked which shapes lie there, so the
// answer follows the drawings however they lean, swell or blow about. The rest goes by boxes.
import browser
import page
import extra/sortable/dragging { Point }

import ./game
import ./rules/vector { Vector }
import ./rules/wardrobe { Piece, Runner, Slot, everyone }

// A runner, and the piece that a press there picks up, if they have any.
pub data Reach { runner: Runner, piece: Piece? }

// What a press began on, which still counts if it has swung away since.
pub type Spot = picture(Reach) | square(Runner, Slot) | pile(Piece)

// The boxes that a pointer can be in. A runner has a target in the picture, and a column of two
// squares on the team sheet.
pub type Area =
  | picture
  | target(Runner)
  | column(Runner)
  | square(Runner, Slot)
  | heap
  | pile(Piece)

// The view that draws an area gives it this id, by which it's found again here.
pub fn id_of(area: Area) -> HtmlName {
  match area {
    :picture => "picture"
    :target(runner) => "target-{runner}"
    :column(runner) => "column-{runner}"
    :square(runner, slot) => "square-{runner}-{slot.name}"
    :heap => "heap"
    :pile(piece) => "pile-{piece.name}"
  }
}

// A gap is bare paper within a piece's outline, and a box is part of a runner's target.
type Surface = paint | gap | box(Slot)

data Shape { runner: Runner, piece: Piece?, surface: Surface }

pub fn point_of(event: PointerEvent) -> Point { Point { x: event.client_x, y: event.client_y } }

pub fn distance(one: Point, other: Point) -> F64 {
  Vector(one.x - other.x, one.y - other.y).length()
}

// A timer fires between frames. Looking during one would have the browser lay out the picture
// twice.
pub fn wait_to_look_again() { await sleep(16ms) }

// In the picture, anywhere on the same runner counts as the same spot.
pub fn is_over(spot: Spot, point: Point) -> Bool {
  match spot {
    :picture(reach) => reach_at(point)?.runner == reach.runner
    :square(runner, slot) => is_over_control(:square(runner, slot), point)
    :pile(piece) => is_over_control(:pile(piece), point)
  }
}

pub fn is_over_heap(point: Point) -> Bool { is_over_control(:heap, point) }

// A drop goes to the runner who's seen there, or else to the nearest whose area it's in.
pub fn runner_to_drop_on(point: Point) -> Runner? {
  seen_among(shapes_at(point))?.runner
    else everyone
      .filter(runner => distance_to(runner, point) is not none)
      .min_by(runner => distance_to(runner, point) else 0.0)
}

// A press goes by what's seen, or else by the target that it's in.
pub fn reach_at(point: Point) -> Reach? {
  shapes = shapes_at(point)
  top = seen_among(shapes) else try shapes.first()
  runner = top.runner
  if top.piece is some(piece) { return Reach { runner, piece } }

  // On a body, or just near one, the runner's own boxes choose between their prop and their suit.
  outfit = game.kit.outfits[runner]
  is_for_prop = shapes.first_where(shape => shape.runner == runner)?.surface == :box(:prop)
  Reach {
    runner,
    piece: if is_for_prop { outfit.prop else outfit.suit } else { outfit.suit else outfit.prop },
  }
}

// Whatever shows through a gap is what's seen there.
fn seen_among(shapes: [Shape]) -> Shape? {
  shapes.first_where(shape => shape.surface == :paint)
    else shapes.first_where(shape => shape.surface == :gap)
}

// These go from the top down. Words, gusts, steam and rope have no owner, so they're left out.
fn shapes_at(point: Point) -> List<Shape> {
  if not game.can_dress { return [] }
  document.elements_from_point(point.x, point.y).filter_map(element => Shape {
    runner: try Runner.of(try inherited(element, "data-owner").to_int()),
    piece: Piece.from_name(inherited(element, "data-piece")),
    surface: match Slot.from_name(inherited(element, "data-box")) {
      some(slot) => :box(slot)
      none => if element.matches(".gap") { :gap } else { :paint }
    },
  })
}

fn inherited(element: Element, attribute: Str) -> Text {
  element.closest("[{attribute}]")?.get_attribute(attribute) else ""
}

fn distance_to(runner: Runner, point: Point) -> F64? {
  distance_within(if is_over_picture(point) { :target(runner) } else { :column(runner) }, point)
}

fn is_over_picture(point: Point) -> Bool { distance_within(:picture, point) is not none }

// On a phone, the heap and the team sheet can be scrolled out of sight beneath the picture.
fn is_over_control(area: Area, point: Point) -> Bool {
  not is_over_picture(point) and distance_within(area, point) is not none
}

// How far across a point is from the middle of an area, or none if it's outside.
fn distance_within(area: Area, point: Point) -> F64? {
  box = try page.rect("#{id_of(area)}")
  across = (point.x - box.x - box.width / 2.0).abs()
  if across <= box.width / 2.0 and box.y <= point.y <= box.y + box.height { across } else { none }
}
