// Each team that the player has dressed on the closed bridge, so that Undo can go back through
// them.
import ./kit { Kit }

// The first is the team that they began with, and the last is the one that's worn.
pub type Fittings { pub readonly teams: List<Kit> }
  claim not @teams.is_empty()
  // No undo is wasted on a move that changed nothing.
  claim every place in 1..@teams.size { @teams[place] != @teams[place - 1] }
  // Whatever is done, the team that the player began with is never lost.
  claim every method { identical(@teams[0], (old @teams)[0]) }

pub fn Fittings.new(take first: Kit) -> Fittings {
  claim result.teams == [old first]

  Fittings { teams: [first] }
}

pub fn Fittings.worn(self) -> Kit {
  claim result == @teams.last()

  @teams[@teams.size - 1]
}

pub fn Fittings.can_undo(self) -> Bool {
  // Undo stops only at the team that the player began with.
  claim result or @teams == [@worn()]

  @teams.size > 1
}

pub fn Fittings.wear(edit self, take dressed: Kit) {
  claim @teams == if old dressed == old @worn() { old @teams } else { old @teams + [old dressed] }

  if dressed != @worn() { @teams.push(dressed) }
}

pub fn Fittings.undo(edit self) {
  require @can_undo()
  claim @teams + [old @worn()] == old @teams

  _ = @teams.pop()
}
