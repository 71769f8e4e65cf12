// The piece that the player has picked up, by a click or a drag. It stays where it was until it's
// put down, so a gesture that's interrupted changes nothing.
import page
import extra/sortable/dragging { Point }

import ./game
import ./picture { Reach }
import ./rules/wardrobe { Piece, Runner, everyone }

// A pointer can slip this many pixels in a click.
const click_slip = 15.0

// A piece that has no wearer is in the heap.
pub data Held { piece: Piece, wearer: Runner? = none }

var picked: Held? = none

// Balloons can burst while they're being moved, and the boat can arrive.
pub live held: Held? = if @picked is some(picked) and is_there(picked) { picked } else { none }

pub live drag =
  dragging.drag<Held>(on.lift: lift(value), on.follow: aim(), on.drop: drop(), on.cancel: let_go())

// The runner that a drag is over.
pub var aimed_at: Runner? = none

// Where a press in the picture began, what it reached, and what was in the hand at the time.
data Press { point: Point, reach: Reach, held: Held? }

var picture_press: Press? = none

fn Press.is_near(self, point: Point) -> Bool {
  max((point.x - @point.x).abs(), (point.y - @point.y).abs()) <= click_slip
}

fn is_there(wanted: Held) -> Bool {
  if not game.can_dress { return false }
  wearer = wanted.wearer else return game.kit.in_heap(wanted.piece) > 0
  game.kit.outfits[wearer].has(wanted.piece)
}

pub fn let_go() {
  @picked = none
  @aimed_at = none
  @picture_press = none
}

// Lets go, and ends a drag too, though the pointer may still be down.
pub fn call_off() {
  @drag.stop()
  let_go()
}

// Gives this runner what's held, or else picks up the piece of theirs that was clicked.
pub fn click_runner(runner: Runner, clicked: Piece?) {
  if @held is none {
    @picked = clicked.map(piece => Held { piece, wearer: runner })
  } else {
    give_to(runner)
  }
}

pub fn click_heap(piece: Piece) {
  if @held?.wearer is not none or @held?.piece == piece {
    put_in_heap()
  } else {
    @picked = Held { piece }
  }
}

pub fn give_to(runner: Runner) {
  if @held is some(held) {
    game.change(match held.wearer {
      some(wearer) => :swap(wearer, runner, held.piece.slot)
      none => :put_on(runner, held.piece)
    })
  }

  let_go()
}

pub fn put_in_heap() {
  if @held is some(held) and held.wearer is some(wearer) {
    game.change(:take_off(wearer, held.piece.slot))
  }

  let_go()
}

// A press becomes a drag if the pointer moves.
pub fn press(pressed: Piece?, wearer: Runner?, event: PointerEvent) {
  @picture_press = none
  piece = pressed else return
  if is_there(Held { piece, wearer }) {
    @drag.begin(Held { piece, wearer }, event.handle, on_handle: true)
  }
}

pub fn press_picture(event: PointerEvent) {
  point = picture.point_of(event)
  reach = picture.reach_at(point)
  press(reach?.piece, reach?.runner, event)
  if reach is some(reached) {
    @picture_press = Press { point, reach: reached, held: @held }
  }
}

// A click goes by what was pressed, which may have swung away since. It's called off if the pointer
// itself has left that runner.
pub fn click_picture(event: PointerEvent) {
  pressed = @picture_press.take() else return
  point = picture.point_of(event)
  if pressed.is_near(point) or picture.reach_at(point)?.runner == pressed.reach.runner {
    click_runner(pressed.reach.runner, pressed.reach.piece)
  }
}

fn lift(lifted: Held) {
  @picked = lifted
  aim()
}

// The team moves under a drag that's still.
task follow_team {
  run while @drag.is_lifted

  loop {
    await picture.wait_to_look_again()
    aim()
  }
}

fn aim() {
  @aimed_at = picture.runner_drawn_at(@drag.pointer) else nearest_runner()
}

fn nearest_runner() -> Runner? {
  everyone
    .filter(runner => distance_to(runner) is not none)
    .min_by(runner => distance_to(runner) else 0.0)
}

fn drop() {
  // A drag this short is a click that slipped, perhaps off the piece and into a neighbor's box.
  if @picture_press is some(pressed) and pressed.is_near(@drag.pointer) {
    @picked = pressed.held
    @aimed_at = none
    return
  }

  aim()
  if @aimed_at is some(runner) {
    give_to(runner)
  } else if not is_over_picture() and distance_within("#heap") is not none {
    put_in_heap()
  } else {
    let_go()
  }
}

fn distance_to(runner: Runner) -> F64? {
  distance_within(if is_over_picture() { "#target-{runner}" } else { "#hanger-{runner}" })
}

// On a phone, the heap and the team sheet can be scrolled out of sight beneath the picture.
fn is_over_picture() -> Bool { distance_within(".stage") is not none }

// How far across the pointer is from the middle of an element, or none if it's outside.
fn distance_within(selector: Str) -> F64? {
  box = try page.rect(selector)
  across = (@drag.pointer.x - box.x - box.width / 2.0).abs()
  if across <= box.width / 2.0 and box.y <= @drag.pointer.y <= box.y + box.height {
    across
  } else {
    none
  }
}
