// Who wears what. The heap is whatever is left of the stock, so a piece can't go missing.
import ./wardrobe { Outfit, Piece, Runner, Slot, team_size }

pub type Kit {
  pub readonly stock: List<Piece>,
  pub readonly outfits: List<Outfit>,
  pub readonly burst_bunches: Size,
}
  claim @outfits.size == team_size
  // Nobody wears a tuba as a suit, or carries their armor.
  claim every outfit in @outfits { outfit.suit?.slot != :prop and outfit.prop?.slot != :suit }
  // The team never uses more of a piece than there was in the heap.
  claim every piece: Piece {
    used(@outfits, @burst_bunches, piece) <= @stock.count(other => other == piece)
  }

fn used(outfits: [Outfit], burst_bunches: Size, piece: Piece) -> Int {
  outfits.count(outfit => outfit.has(piece)) + (if piece == :balloons { burst_bunches } else { 0 })
}

pub fn Kit.new(take stock: List<Piece>) -> Kit {
  Kit { stock, outfits: List.filled(team_size, Outfit {}), burst_bunches: 0 }
}

pub fn Kit.in_heap(self, piece: Piece) -> Int {
  claim result >= 0

  @stock.count(other => other == piece) - used(@outfits, @burst_bunches, piece)
}

pub fn Kit.is_heap_empty(self) -> Bool {
  claim result == every piece: Piece { @in_heap(piece) == 0 }

  Piece.all.all(piece => @in_heap(piece) == 0)
}

// Dresses a runner from the heap, if it has such a piece. What it replaces goes back there.
pub fn Kit.put_on(edit self, runner: Runner, piece: Piece) {
  claim if old @in_heap(piece) > 0 {
    @outfits[runner].has(piece)
  } else {
    identical(self, old self)
  }

  claim every other in 0..team_size { other == runner or @outfits[other] == (old @outfits)[other] }

  if @in_heap(piece) > 0 {
    @outfits[runner] = @outfits[runner].changed(piece.slot, piece)
  }
}

pub fn Kit.take_off(edit self, runner: Runner, slot: Slot) {
  claim @outfits[runner].at(slot) is none
  claim every other in 0..team_size { other == runner or @outfits[other] == (old @outfits)[other] }

  @outfits[runner] = @outfits[runner].changed(slot, none)
}

pub fn Kit.trade(edit self, one: Runner, other: Runner, slot: Slot) {
  claim @outfits[one].at(slot) == (old @outfits)[other].at(slot)
  claim @outfits[other].at(slot) == (old @outfits)[one].at(slot)
  claim every piece: Piece { @in_heap(piece) == (old self).in_heap(piece) }

  (given, received) = (@outfits[one].at(slot), @outfits[other].at(slot))
  @outfits[one] = @outfits[one].changed(slot, received)
  @outfits[other] = @outfits[other].changed(slot, given)
}

// Burst balloons don't go back to the heap.
pub fn Kit.burst_balloons(edit self, runner: Runner) {
  claim not @outfits[runner].has(:balloons)
  claim every piece: Piece { @in_heap(piece) == (old self).in_heap(piece) }

  if not @outfits[runner].has(:balloons) { return }
  @outfits[runner] = @outfits[runner].changed(:prop, none)
  @burst_bunches += 1
}

// Something that the player does with a piece. In midair, each of the three is called a swap.
pub type Change =
  | put_on(runner: Runner, piece: Piece)
  | take_off(runner: Runner, slot: Slot)
  | trade(one: Runner, other: Runner, slot: Slot)

pub fn Kit.apply(edit self, change: Change) {
  // Just the allowed changes do anything, apart from a trade that's begun with an empty hand.
  claim if change is not :trade(one, _, slot) or (old @outfits)[one].at(slot) is not none {
    (old self).allows(change) == (self != old self)
  }

  match change {
    :put_on(runner, piece) => @put_on(runner, piece)
    :take_off(runner, slot) => @take_off(runner, slot)
    :trade(one, other, slot) => @trade(one, other, slot)
  }
}

// Whether a player could make this change, and it would be a swap. The piece has to be there to
// pick up, and trading it for one just like it is no swap.
pub fn Kit.allows(self, change: Change) -> Bool {
  match change {
    :put_on(runner, piece) => @in_heap(piece) > 0 and not @outfits[runner].has(piece)
    :take_off(runner, slot) => @outfits[runner].at(slot) is not none
    :trade(one, other, slot) =>
      @outfits[one].at(slot) is some(piece) and not @outfits[other].has(piece)
  }
}
