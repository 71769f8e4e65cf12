// The piece that the player has picked up, by a click or a drag. It stays where it was until it's
// put down, so a gesture that's interrupted changes nothing.
import ./changes
import ./game
import ./pointing { Reach, Spot }
import ./presses
import ./rules/wardrobe { Piece, Runner }

// A piece that has no wearer is in the heap.
pub data Held { piece: Piece, wearer: Runner? = none }

pub var picked: Held? = none

// Go by this, since balloons can burst after they've been picked up, and the boat can arrive.
pub live held: Held? = if @picked is some(picked) and is_there(picked) { picked } else { none }

pub fn piece_at(spot: Spot) -> Held? {
  found = match spot {
    :picture(reach) => Held { piece: try reach.piece, wearer: reach.runner }
    :square(runner, slot) => Held { piece: try game.kit.outfits[runner].at(slot), wearer: runner }
    :pile(piece) => Held { piece }
  }

  if is_there(found) { found } else { none }
}

fn is_there(wanted: Held) -> Bool {
  if not game.can_dress { return false }
  wearer = wanted.wearer else return game.kit.in_heap(wanted.piece) > 0
  game.kit.outfits[wearer].has(wanted.piece)
}

pub fn pick_up(piece: Held) { @picked = piece }

// This ends a press too, so that its release can't pick the piece up again.
pub fn let_go() {
  @picked = none
  presses.end()
}

// Puts down what's held, or else picks up the piece that was clicked.
pub fn click(spot: Spot) {
  match spot {
    :picture(Reach { runner, .. }) | :square(runner, _) if @held is not none => give_to(runner)
    :pile(piece) if @held?.wearer is not none or @held?.piece == piece => put_in_heap()
    else => @picked = piece_at(spot)
  }
}

pub fn give_to(runner: Runner) {
  if @held is some(held) {
    changes.make(match held.wearer {
      some(wearer) => :trade(wearer, runner, held.piece.slot)
      none => :put_on(runner, held.piece)
    })
  }

  let_go()
}

pub fn put_in_heap() {
  if @held is some(held) and held.wearer is some(wearer) {
    changes.make(:take_off(wearer, held.piece.slot))
  }

  let_go()
}
