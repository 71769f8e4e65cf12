// The swaps in midair that Undo can still take back. The clock doesn't go back, so each is taken
// back by another swap, which is recorded and counted like the rest.
import ./kit { Change, Kit }
import ./team { has_only_popped }
import ./wardrobe { Piece, Runner, Slot }

part proofs/undoable

// A swap, and the outfits that it was made to.
pub data Made { before: Kit, change: Change }

pub type Undoable { pub readonly swaps: List<Made> }
  // No undo is wasted on a move that changed nothing.
  claim every made in @swaps { made.before.allows(made.change) }

pub fn Undoable.new() -> Undoable { Undoable { swaps: [] } }

// Remembers a swap that's about to be made, unless it would change nothing.
pub fn Undoable.note(edit self, kit: Kit, change: Change) {
  claim @swaps
    == if kit.allows(change) { old @swaps + [Made { before: kit, change }] } else { old @swaps }

  claim if leads_to(old @swaps, kit) and kit.allows(change) {
    leads_to(@swaps, applied(kit, change))
  }

  if kit.allows(change) { @swaps.push(Made { before: kit, change }) }
}

pub fn Undoable.can_undo(self, kit: Kit) -> Bool {
  @swaps.any(made => made.way_back(kit) is not none)
}

// Forgets the latest swap that has anything left to put back, and gives the swap that does that.
pub fn Undoable.take_back(edit self, kit: Kit) -> Change? {
  claim (result is not none) == (old self).can_undo(kit)
  claim @swaps.is_prefix_of(old @swaps)
  claim if result is some(change) {
    @swaps.size < (old @swaps).size and (old @swaps)[@swaps.size].way_back(kit) == change
  }

  // It passes over only those that have nothing to put back.
  claim every later in @swaps.size + 1..(old @swaps).size {
    (old @swaps)[later].way_back(kit) is none
  }

  // Whatever has burst, the swap's pieces go back, and the earlier swaps can be taken back in turn.
  claim if leads_to(old @swaps, kit) and result is some(change) {
    is_taken_back((old @swaps)[@swaps.size], kit, applied(kit, change))
      and leads_to(@swaps, applied(kit, change))
  }

  while @swaps.pop() is some(made) {
    invariant @swaps.is_prefix_of(old @swaps)
    invariant every later in @swaps.size..(old @swaps).size {
      (old @swaps)[later].way_back(kit) is none
    }

    invariant if leads_to(old @swaps, kit) { leads_to(@swaps, kit) }

    proof if leads_to(old @swaps, kit) {
      puts_back(made, kit)
      goes_on_leading(
        @swaps,
        made.before,
        if made.way_back(kit) is some(way) { applied(kit, way) } else { kit },
      )
    }

    if made.way_back(kit) is some(change) { return change }
  }

  none
}

// Balloons that the swap moved may have burst since. Then its opposite can't be made, and the
// second way, if it has one, puts back just the other piece.
fn Made.way_back(self, kit: Kit) -> Change? {
  ways: List<Change> = match @change {
    :put_on(runner, piece) => @ways_to_restore(runner, piece.slot)
    :take_off(runner, slot) => @ways_to_restore(runner, slot)
    :swap(one, other, slot) => [:swap(other, one, slot), :swap(one, other, slot)]
  }

  ways.first_where(way => kit.allows(way))
}

fn Made.ways_to_restore(self, runner: Runner, slot: Slot) -> List<Change> {
  match @before.outfits[runner].at(slot) {
    some(worn) => [:put_on(runner, worn), :take_off(runner, slot)]
    none => [:take_off(runner, slot)]
  }
}
