// What an undo in midair does to the team, whichever balloons have burst since the swap.
part of midair_undo

// A claim can't call a method that edits.
fn applied(take kit: Kit, change: Change) -> Kit {
  kit.apply(change)
  kit
}

// Whether `now` is `earlier`, but for balloons that have gone from runners or from the heap.
spec fn lacks_only_balloons(earlier: Kit, now: Kit) -> Bool {
  is_same_heap = every piece: Piece {
    piece == :balloons or now.in_heap(piece) == earlier.in_heap(piece)
  }

  is_same_heap and every runner: Runner {
    every slot: Slot {
      (was, worn) = (earlier.outfits[runner].at(slot), now.outfits[runner].at(slot))
      worn == was or (was == :balloons and worn is none)
    }
  }
}

spec fn is_latest(entry: UndoEntry, now: Kit) -> Bool {
  entry.before.allows(entry.change)
    and lacks_only_balloons(applied(entry.before, entry.change), now)
}

// Whether nothing but these swaps, and pops, has brought the team to how it's dressed now.
spec fn leads_to(entries: [UndoEntry], now: Kit) -> Bool {
  (if entries.last() is some(entry) { is_latest(entry, now) })
    and every place in 1..entries.size { is_latest(entries[place - 1], entries[place].before) }
}

// Whether there's no bunch left where a swap put some balloons.
spec fn has_lost_balloons(entry: UndoEntry, now: Kit) -> Bool {
  match entry.change {
    :trade(one, other, _) =>
      not now.outfits[one].has(:balloons) and not now.outfits[other].has(:balloons)
    :put_on(..) | :take_off(..) => now.in_heap(:balloons) == 0
  }
}

// Whether going from `now` to `undone` puts back what a swap moved, and moves nothing else.
spec fn is_taken_back(entry: UndoEntry, now: Kit, undone: Kit) -> Bool {
  after = applied(entry.before, entry.change)
  undone.burst_bunches == now.burst_bunches and every runner: Runner {
    every slot: Slot {
      was = entry.before.outfits[runner].at(slot)
      undone.outfits[runner].at(slot)
        == if after.outfits[runner].at(slot) == was {
          now.outfits[runner].at(slot)
        } else if was == :balloons and has_lost_balloons(entry, now) {
          none
        } else {
          was
        }
    }
  }
}

// A swap has no way back only if leaving the team alone does all that could be done.
pub proof fn puts_back(entry: UndoEntry, now: Kit) {
  require is_latest(entry, now)

  spec undone = if entry.way_back(now) is some(change) { applied(now, change) } else { now }
  claim is_taken_back(entry, now, undone)
  claim lacks_only_balloons(entry.before, undone)

  applies(entry.before, entry.change)
  if entry.way_back(now) is some(way) { applies(now, way) }
  prove is_taken_back(entry, now, undone) by { cases entry.change }
  prove lacks_only_balloons(entry.before, undone) by { cases entry.change }
}

// If nothing has burst, an undo leaves no trace of the swap in the outfits or the heap.
pub proof fn leaves_no_trace(entry: UndoEntry) {
  require entry.before.allows(entry.change)

  spec now = applied(entry.before, entry.change)
  claim entry.way_back(now) is some(way) and applied(now, way) == entry.before

  applies(entry.before, entry.change)
  prove entry.way_back(now) is not none by { cases entry.change }
  if entry.way_back(now) is some(back) {
    applies(now, back)
    prove every runner: Runner {
      applied(now, back).outfits[runner] == entry.before.outfits[runner]
    } by {
      cases entry.change
    }
  }
}

// Between swaps, a crossing's outfits change only by pops.
pub proof fn outlasts_pops(entries: [UndoEntry], kit: Kit, later: Kit) {
  require leads_to(entries, kit), has_only_popped(kit, later)
  claim leads_to(entries, later)
}

spec fn worn_after(kit: Kit, change: Change, runner: Runner, slot: Slot) -> Piece? {
  match change {
    :put_on(wearer, piece) if wearer == runner and piece.slot == slot => piece
    :take_off(wearer, emptied) if wearer == runner and emptied == slot => none
    :trade(one, other, traded) if one == runner and traded == slot => kit.outfits[other].at(slot)
    :trade(one, other, traded) if other == runner and traded == slot => kit.outfits[one].at(slot)
    else => kit.outfits[runner].at(slot)
  }
}

spec fn heap_gain(kit: Kit, change: Change, piece: Piece) -> Int {
  match change {
    :put_on(_, given) if given == piece => -1
    :put_on(runner, given) if kit.outfits[runner].at(given.slot) == piece => 1
    :take_off(runner, slot) if kit.outfits[runner].at(slot) == piece => 1
    else => 0
  }
}

proof fn applies(kit: Kit, change: Change) {
  require kit.allows(change)

  spec after = applied(kit, change)
  claim after.stock == kit.stock and after.burst_bunches == kit.burst_bunches
  claim every runner: Runner {
    every slot: Slot {
      after.outfits[runner].at(slot) == worn_after(kit, change, runner, slot)
    }
  }

  claim every piece: Piece {
    after.in_heap(piece) == kit.in_heap(piece) + heap_gain(kit, change, piece)
  }

  prove every runner: Runner {
    every slot: Slot {
      after.outfits[runner].at(slot) == worn_after(kit, change, runner, slot)
    }
  } by {
    cases change
  }

  prove every piece: Piece {
    after.in_heap(piece) == kit.in_heap(piece) + heap_gain(kit, change, piece)
  } by {
    cases change
  }
}

proof fn goes_on_leading(entries: [UndoEntry], earlier: Kit, now: Kit) {
  require leads_to(entries, earlier), lacks_only_balloons(earlier, now)
  claim leads_to(entries, now)
}
