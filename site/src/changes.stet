// Where each change of outfit and each undo goes. On the closed bridge that's lineup.stet, which
// saves it. In midair it's a swap, which is recorded in the crossing and never saved.
import ./game
import ./hand
import ./lineup
import ./rules/kit { Change }
import ./rules/midair_undo { MidairUndo }
import ./saved_teams

var midair_history = MidairUndo()

pub live can_undo = if game.phase == :dressing {
  lineup.can_undo
} else {
  game.can_dress and @midair_history.can_undo(game.kit)
}

pub fn make(wanted: Change) {
  claim if old game.phase != :dressing { saved_teams.keep_team never called }

  if game.phase == :dressing {
    lineup.change(wanted)
  } else {
    @midair_history.note(game.kit, wanted)
    game.swap(wanted)
  }
}

pub fn undo() {
  claim if old game.phase != :dressing { saved_teams.keep_team never called }

  if not @can_undo { return }
  hand.let_go()
  if game.phase == :dressing {
    lineup.undo()
  } else {
    game.swap(@midair_history.take_back(game.kit) else panic("there's no swap to take back"))
  }
}

pub fn forget_swaps() { @midair_history = MidairUndo() }
