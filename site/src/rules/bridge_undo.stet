// The half of Undo that's for the closed bridge, which keeps each team that the player has dressed
// there. The other half is in midair_undo.stet.
import ./kit { Kit }

// The first is the team that they began with, and the last is the one that's worn. The team
// that was saved before their first change may be neither, as when they began with a link's.
pub type BridgeUndo {
  pub readonly teams: List<Kit>,
  pub readonly saved_before: Kit,
  // Whether the first team came from a link.
  is_from_link: Bool,
}
  claim not @teams.is_empty()
  // No undo is wasted on a move that changed nothing.
  claim every place in 1..@teams.size { @teams[place] != @teams[place - 1] }
  // Whatever is done, the team that the player began with is never lost.
  claim every method { identical(@teams[0], (old @teams)[0]) }
  // Nor is the one that was saved, for as long as there's a change to undo.
  claim every method {
    if old @teams.size > 1 { identical(@saved_before, old @saved_before) }
  }

pub fn BridgeUndo.new(take first: Kit, is_from_link: Bool = false) -> BridgeUndo {
  claim result.teams == [old first]

  BridgeUndo { teams: [first], saved_before: first, is_from_link }
}

pub fn BridgeUndo.worn(self) -> Kit {
  claim result == @teams.last()

  @teams[@teams.size - 1]
}

pub fn BridgeUndo.can_undo(self) -> Bool {
  // Undo stops only at the team that the player began with.
  claim result or @teams == [@worn()]

  @teams.size > 1
}

// Whether the player began with a link's team, and no change to it stands.
pub fn BridgeUndo.is_at_links_team(self) -> Bool { @is_from_link and not @can_undo() }

pub fn BridgeUndo.to_save(self) -> Kit {
  // A change that stands replaces the player's own team, and with none left they have it back.
  claim result == if @teams.size > 1 { @worn() } else { @saved_before }

  if @can_undo() { @worn() } else { @saved_before }
}

// `saved` is the team that's saved now, before this change.
pub fn BridgeUndo.wear(edit self, take dressed: Kit, saved: Kit) {
  claim @teams == if old dressed == old @worn() { old @teams } else { old @teams + [old dressed] }
  claim if not old @can_undo() { @saved_before == saved }

  if not @can_undo() { @saved_before = saved }
  if dressed != @worn() { @teams.push(dressed) }
}

pub fn BridgeUndo.undo(edit self) {
  require @can_undo()
  claim @teams + [old @worn()] == old @teams

  _ = @teams.pop()
}
