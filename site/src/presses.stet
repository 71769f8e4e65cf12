// Tells a click from a drag, and passes either to the hand.
import extra/sortable/dragging { Point }

import ./double_taps
import ./hand { Held }
import ./pointing { Spot, distance, point_of }
import ./rules/wardrobe { Runner }

// A pointer can slip this many pixels in a click.
const click_slip = 15.0

data Press { spot: Spot, piece: Held?, pointer_id: Int, start: Point, has_strayed: Bool = false }

fn Press.is_near(self, point: Point) -> Bool { distance(@start, point) <= click_slip }

// A press is a click until it strays from its start. Then it's a drag, if it began on a piece.
fn Press.is_drag(self) -> Bool { @has_strayed and @piece is not none }

var press: Press? = none
pub live is_dragging = @press is some(press) and press.is_drag()

// The runner that a drag is over.
pub var aimed_at: Runner? = none

// This only reports where the pointer goes. It starts to after a few pixels, which it calls
// lifting, when the press may still be a click.
live tracker = dragging.drag<Spot>(
  on.lift: follow(),
  on.follow: follow(),
  on.drop: release(),
  on.cancel: interrupt(),
)

pub live pointer = @tracker.pointer

pub fn begin(spot: Spot, event: PointerEvent) {
  if double_taps.is_second(event) { return }
  if @tracker.begin(spot, event.handle, on_handle: true) {
    @press = Press {
      spot,
      piece: hand.piece_at(spot),
      pointer_id: event.id,
      start: point_of(event),
    }
  }
}

pub fn begin_in_picture(event: PointerEvent) {
  if pointing.reach_at(point_of(event)) is some(reach) { begin(:picture(reach), event) }
}

// The pointer may still be down, but its release will do nothing.
pub fn end() {
  @press = none
  @aimed_at = none
}

fn follow() {
  pressed = @press else return
  if not pressed.has_strayed and not pressed.is_near(@pointer) {
    @press = Press { ..pressed, has_strayed: true }
    if pressed.piece is some(piece) { hand.pick_up(piece) }
  }

  if @is_dragging { aim() }
}

// The team moves under a drag that's still.
task follow_team {
  run while @is_dragging

  loop {
    await pointing.wait_to_look_again()
    aim()
  }
}

fn aim() { @aimed_at = pointing.runner_to_drop_on(@pointer) }

// The tracker doesn't report the release of a press that has hardly moved.
pub fn hear_pointer_up(event: PointerEvent) {
  pressed = @press else return
  if pressed.pointer_id != event.id or @tracker.is_lifted { return }

  // If this is far from it, the press was interrupted, and this is the end of a later one.
  if pressed.is_near(point_of(event)) { release() } else { end() }
}

fn release() {
  // A press is a click or a drag, never both, and a drag leaves the hand empty.
  claim hand.click.calls.size + drop.calls.size <= 1
  claim if old @press is some(pressed) and pressed.has_strayed and pressed.piece is not none {
    hand.picked is none and hand.click never called
  }

  pressed = @press else return
  end()
  if pressed.is_drag() {
    drop()
  } else if not pressed.has_strayed or pointing.is_over(pressed.spot, @pointer) {
    // With nothing to drag, a press is called off only by leaving what it began on.
    hand.click(pressed.spot)
  }
}

fn drop() {
  if pointing.runner_to_drop_on(@pointer) is some(runner) {
    hand.give_to(runner)
  } else if pointing.is_over_heap(@pointer) {
    hand.put_in_heap()
  } else {
    hand.let_go()
  }
}

fn interrupt() {
  claim if old @is_dragging { hand.picked is none }

  if @is_dragging { hand.let_go() } else { end() }
}

// The browser sends a click after some drags, and none after some slips. So a pointer's click comes
// from its release, and only the keyboard's comes from here.
pub fn click_by_key(spot: Spot, event: PointerEvent) {
  if event.click_count == 0 { hand.click(spot) }
}
