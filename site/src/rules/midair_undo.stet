// The half of Undo that's for midair, which keeps the swaps that can still be taken back. The clock
// doesn't go back, so each is taken back by another swap, which is recorded and counted like the
// rest. The other half is in bridge_undo.stet.
import ./kit { Change, Kit }
import ./team { has_only_popped }
import ./wardrobe { Piece, Runner, Slot }

part proofs/midair_undo

// A swap, and the outfits that it was made to.
pub data UndoEntry { before: Kit, change: Change }

pub type MidairUndo { pub readonly entries: List<UndoEntry> }
  // No undo is wasted on a move that changed nothing.
  claim every entry in @entries { entry.before.allows(entry.change) }

pub fn MidairUndo.new() -> MidairUndo { MidairUndo { entries: [] } }

// Remembers a swap that's about to be made, unless it would change nothing.
pub fn MidairUndo.note(edit self, kit: Kit, change: Change) {
  claim @entries
    == if kit.allows(change) {
      old @entries + [UndoEntry { before: kit, change }]
    } else {
      old @entries
    }

  claim if leads_to(old @entries, kit) and kit.allows(change) {
    leads_to(@entries, applied(kit, change))
  }

  if kit.allows(change) { @entries.push(UndoEntry { before: kit, change }) }
}

pub fn MidairUndo.can_undo(self, kit: Kit) -> Bool {
  @entries.any(entry => entry.way_back(kit) is not none)
}

// Forgets the latest swap that has anything left to put back, and gives the swap that does that.
pub fn MidairUndo.take_back(edit self, kit: Kit) -> Change? {
  claim (result is not none) == (old self).can_undo(kit)
  claim @entries.is_prefix_of(old @entries)
  claim if result is some(change) {
    @entries.size < (old @entries).size and (old @entries)[@entries.size].way_back(kit) == change
  }

  // It passes over only those that have nothing to put back.
  claim every later in @entries.size + 1..(old @entries).size {
    (old @entries)[later].way_back(kit) is none
  }

  // Whatever has burst, the swap's pieces go back, and the earlier swaps can be taken back in turn.
  claim if leads_to(old @entries, kit) and result is some(change) {
    is_taken_back((old @entries)[@entries.size], kit, applied(kit, change))
      and leads_to(@entries, applied(kit, change))
  }

  while @entries.pop() is some(entry) {
    invariant @entries.is_prefix_of(old @entries)
    invariant every later in @entries.size..(old @entries).size {
      (old @entries)[later].way_back(kit) is none
    }

    invariant if leads_to(old @entries, kit) { leads_to(@entries, kit) }

    proof if leads_to(old @entries, kit) {
      puts_back(entry, kit)
      goes_on_leading(
        @entries,
        entry.before,
        if entry.way_back(kit) is some(way) { applied(kit, way) } else { kit },
      )
    }

    if entry.way_back(kit) is some(change) { return change }
  }

  none
}

// Balloons that the swap moved may have burst since. Then its opposite can't be made, and the
// second way, if it has one, puts back just the other piece.
fn UndoEntry.way_back(self, kit: Kit) -> Change? {
  ways: List<Change> = match @change {
    :put_on(runner, piece) => @ways_to_restore(runner, piece.slot)
    :take_off(runner, slot) => @ways_to_restore(runner, slot)
    :trade(one, other, slot) => [:trade(other, one, slot), :trade(one, other, slot)]
  }

  ways.first_where(way => kit.allows(way))
}

fn UndoEntry.ways_to_restore(self, runner: Runner, slot: Slot) -> List<Change> {
  match @before.outfits[runner].at(slot) {
    some(worn) => [:put_on(runner, worn), :take_off(runner, slot)]
    none => [:take_off(runner, slot)]
  }
}
