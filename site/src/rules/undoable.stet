// The swaps in midair that Undo can still take back. The clock doesn't go back, so each is taken
// back by another swap, which is recorded and counted like the rest.
import ./kit { Change, Kit }
import ./wardrobe { Runner, Slot }

// A swap, and the outfits that it was made to.
pub data Made { before: Kit, change: Change }

pub type Undoable { pub readonly swaps: List<Made> }

pub fn Undoable.new() -> Undoable { Undoable { swaps: [] } }

// Remembers a swap that's about to be made, unless it would change nothing.
pub fn Undoable.note(edit self, kit: Kit, change: Change) {
  if kit.allows(change) { @swaps.push(Made { before: kit, change }) }
}

pub fn Undoable.can_undo(self, kit: Kit) -> Bool {
  @swaps.any(made => made.way_back(kit) is not none)
}

// Forgets the latest swap that has anything left to put back, and gives the swap that does that.
pub fn Undoable.take_back(edit self, kit: Kit) -> Change? {
  while @swaps.pop() is some(made) {
    if made.way_back(kit) is some(change) { return change }
  }

  none
}

// Balloons that the swap moved may have burst since. Then its opposite can't be made, and the
// second way, if it has one, puts back just the other piece.
fn Made.way_back(self, kit: Kit) -> Change? {
  ways: List<Change> = match @change {
    :put_on(runner, piece) => @ways_to_restore(runner, piece.slot)
    :take_off(runner, slot) => @ways_to_restore(runner, slot)
    :swap(one, other, slot) => [:swap(other, one, slot), :swap(one, other, slot)]
  }

  ways.first_where(way => kit.allows(way))
}

fn Made.ways_to_restore(self, runner: Runner, slot: Slot) -> List<Change> {
  match @before.outfits[runner].at(slot) {
    some(worn) => [:put_on(runner, worn), :take_off(runner, slot)]
    none => [:take_off(runner, slot)]
  }
}
