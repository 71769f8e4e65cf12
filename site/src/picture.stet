// What a pointer reaches in the picture. The browser is asked which shapes lie under it, so the
// answer follows the drawings however they lean, swell or blow about.
import browser
import extra/sortable/dragging { Point }

import ./game
import ./rules/wardrobe { Piece, Runner, Slot }

// A runner, and the piece that a press there picks up, if they have any.
pub data Reach { runner: Runner, piece: Piece? }

// A gap is bare paper within a piece's outline, and a box is part of a runner's target.
type Surface = paint | gap | box(Slot)

data Shape { runner: Runner, piece: Piece?, surface: Surface }

pub fn point_of(event: PointerEvent) -> Point { Point { x: event.client_x, y: event.client_y } }

// A timer fires between frames. Looking during one would have the browser lay out the picture
// twice.
pub fn wait_to_look_again() { await sleep(16ms) }

// The runner whose body or piece is seen at a point of the window.
pub fn runner_drawn_at(point: Point) -> Runner? { seen_among(shapes_at(point))?.runner }

// A press goes by what's seen, or else by the target that it's in.
pub fn reach_at(point: Point) -> Reach? {
  shapes = shapes_at(point)
  top = seen_among(shapes) else try shapes.first()
  runner = top.runner
  if top.piece is some(piece) { return Reach { runner, piece } }

  // On a body, or just near one, the runner's own boxes choose between their prop and their suit.
  outfit = game.kit.outfits[runner]
  is_for_prop = shapes.first_where(shape => shape.runner == runner)?.surface == :box(:prop)
  Reach {
    runner,
    piece: if is_for_prop { outfit.prop else outfit.suit } else { outfit.suit else outfit.prop },
  }
}

// Whatever shows through a gap is what's seen there.
fn seen_among(shapes: [Shape]) -> Shape? {
  shapes.first_where(shape => shape.surface == :paint)
    else shapes.first_where(shape => shape.surface == :gap)
}

// These go from the top down. Words, gusts, steam and rope have no owner, so they're left out.
fn shapes_at(point: Point) -> List<Shape> {
  if not game.can_dress { return [] }
  document.elements_from_point(point.x, point.y).filter_map(element => Shape {
    runner: try Runner.of(try inherited(element, "data-owner").to_int()),
    piece: Piece.from_name(inherited(element, "data-piece")),
    surface: match Slot.from_name(inherited(element, "data-box")) {
      some(slot) => :box(slot)
      none => if element.matches(".gap") { :gap } else { :paint }
    },
  })
}

fn inherited(element: Element, attribute: Str) -> Text {
  element.closest("[{attribute}]")?.get_attribute(attribute) else ""
}
