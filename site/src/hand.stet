// The piece that the player has picked up, by a click or a drag. It stays where it was until it's
// put down, so a gesture that's interrupted changes nothing.
import extra/sortable/dragging { Point }

import ./changes
import ./game
import ./pointing { Reach, Spot }
import ./rules/vector { Vector }
import ./rules/wardrobe { Piece, Runner }

// A pointer can slip this many pixels in a click.
const click_slip = 15.0

// The second half of a double tap comes within this many milliseconds and pixels of the first.
const double_tap_ms = 500.0
const double_tap_slip = 30.0

// A piece that has no wearer is in the heap.
pub data Held { piece: Piece, wearer: Runner? = none }

var picked: Held? = none

// Balloons can burst while they're being moved, and the boat can arrive.
pub live held: Held? = if @picked is some(picked) and is_there(picked) { picked } else { none }

// A press is a click until it strays from its start. Then it's a drag, if it began on a piece.
data Press { spot: Spot, piece: Held?, pointer_id: Int, start: Point, has_strayed: Bool = false }

var press: Press? = none

// Where and when a button such as Take over was last pressed.
var button_press: (Point, F64)? = none

// This follows the pointer. It lifts after only a few pixels, when a press may still be a click.
pub live drag = dragging.drag<Spot>(
  on.lift: follow(),
  on.follow: follow(),
  on.drop: release(),
  on.cancel: interrupt(),
)

pub live is_dragging = @press?.has_strayed == true and @press?.piece is not none

// The runner that a drag is over.
pub var aimed_at: Runner? = none

fn distance(one: Point, other: Point) -> F64 { Vector(one.x - other.x, one.y - other.y).length() }

fn Press.is_near(self, point: Point) -> Bool { distance(@start, point) <= click_slip }

fn piece_at(spot: Spot) -> Held? {
  found = match spot {
    :picture(reach) => Held { piece: try reach.piece, wearer: reach.runner }
    :square(runner, slot) => Held { piece: try game.kit.outfits[runner].at(slot), wearer: runner }
    :pile(piece) => Held { piece }
  }

  if is_there(found) { found } else { none }
}

fn is_there(wanted: Held) -> Bool {
  if not game.can_dress { return false }
  wearer = wanted.wearer else return game.kit.in_heap(wanted.piece) > 0
  game.kit.outfits[wearer].has(wanted.piece)
}

// This ends a press too, though the pointer may still be down.
pub fn let_go() {
  @picked = none
  end_press()
}

fn end_press() {
  @press = none
  @aimed_at = none
}

// Puts down what's held, or else picks up the piece that was clicked.
fn click(spot: Spot) {
  match spot {
    :picture(Reach { runner, .. }) | :square(runner, _) if @held is not none => give_to(runner)
    :pile(piece) if @held?.wearer is not none or @held?.piece == piece => put_in_heap()
    else => @picked = piece_at(spot)
  }
}

// The browser sends a click after some drags, and none after some slips. So a pointer's click comes
// from its release, and only the keyboard's comes from here.
pub fn click_by_key(spot: Spot, event: PointerEvent) {
  if event.click_count == 0 { click(spot) }
}

pub fn give_to(runner: Runner) {
  if @held is some(held) {
    changes.make(match held.wearer {
      some(wearer) => :trade(wearer, runner, held.piece.slot)
      none => :put_on(runner, held.piece)
    })
  }

  let_go()
}

pub fn put_in_heap() {
  if @held is some(held) and held.wearer is some(wearer) {
    changes.make(:take_off(wearer, held.piece.slot))
  }

  let_go()
}

pub fn note_button_press(event: PointerEvent) {
  @button_press = (pointing.point_of(event), event.time_stamp)
}

// On a phone, those buttons can bring a piece to where they were. Stet drops the second click of a
// double tap there, but a press doesn't wait for its click.
fn is_double_tap(event: PointerEvent) -> Bool {
  (point, time) = @button_press else return false
  event.time_stamp - time < double_tap_ms
    and distance(point, pointing.point_of(event)) <= double_tap_slip
}

pub fn begin_press(spot: Spot, event: PointerEvent) {
  if not is_double_tap(event) and @drag.begin(spot, event.handle, on_handle: true) {
    @press = Press {
      spot,
      piece: piece_at(spot),
      pointer_id: event.id,
      start: pointing.point_of(event),
    }
  }
}

pub fn press_picture(event: PointerEvent) {
  if pointing.reach_at(pointing.point_of(event)) is some(reach) {
    begin_press(:picture(reach), event)
  }
}

fn follow() {
  pressed = @press else return
  if not pressed.has_strayed and not pressed.is_near(@drag.pointer) {
    @press = Press { ..pressed, has_strayed: true }
    if pressed.piece is not none { @picked = pressed.piece }
  }

  if @is_dragging { aim() }
}

// `drag` sends nothing for a press that it hasn't lifted.
pub fn hear_pointer_up(event: PointerEvent) {
  pressed = @press else return
  if pressed.pointer_id != event.id or @drag.is_lifted { return }

  // If this is far from it, the press was interrupted, and this is the end of a later one.
  if pressed.is_near(pointing.point_of(event)) { release() } else { end_press() }
}

fn release() {
  // A press is a click or a drag, never both, and a drag leaves the hand empty.
  claim click.calls.size + drop.calls.size <= 1
  claim if old @press is some(pressed) and pressed.has_strayed and pressed.piece is not none {
    @picked is none and click never called
  }

  pressed = @press else return
  end_press()
  if pressed.has_strayed and pressed.piece is not none {
    drop()
  } else if not pressed.has_strayed or pointing.is_over(pressed.spot, @drag.pointer) {
    // With nothing to drag, a press is called off only by leaving what it began on.
    click(pressed.spot)
  }
}

fn interrupt() {
  claim if old @is_dragging { @picked is none }

  if @is_dragging { let_go() } else { end_press() }
}

// The team moves under a drag that's still.
task follow_team {
  run while @is_dragging

  loop {
    await pointing.wait_to_look_again()
    aim()
  }
}

fn aim() { @aimed_at = pointing.runner_to_drop_on(@drag.pointer) }

fn drop() {
  aim()
  if @aimed_at is some(runner) {
    give_to(runner)
  } else if pointing.is_over_heap(@drag.pointer) {
    put_in_heap()
  } else {
    let_go()
  }
}
