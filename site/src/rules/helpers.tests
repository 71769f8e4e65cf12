import ./boats { Boat }
import ./crossing { Crossing }
import ./kit { Change, Kit }
import ./recording { Recording, Swap }
import ./wardrobe { Piece }

// Reads a team such as "- tuba cape hedgehog armor+balloons - -", from the back to the front.
pub fn pieces_of(team: Str) -> List<List<Piece>> {
  team.split(' ').list().map(outfit => {
    names = outfit.split('+').list().filter(name => name != "-")
    names.map(name => Piece.from_name(name) else panic("no such piece"))
  })
}

// Dresses such a team from this stock, which has to have enough of everything.
pub fn dressed_from(take stock: List<Piece>, team: Str) -> Kit {
  var kit = Kit(stock)
  for runner, pieces in pieces_of(team) {
    for piece in pieces {
      if kit.in_heap(piece) == 0 { panic("the heap has run out") }
      kit.put_on(runner, piece)
    }
  }

  kit
}

pub fn dressed(team: Str) -> Kit { dressed_from(plenty(), team) }

pub fn plenty() -> List<Piece> { Piece.all.flat_map(piece => List.filled(7, piece)) }

pub fn played(boat: Boat, take kit: Kit) -> Crossing {
  var crossing = Crossing(boat, kit)
  while not crossing.is_over() { crossing.step() }

  crossing
}

// A generated list is often short, so every runner is given two pieces of their own.
pub fn dressed_in(pieces: [(Piece, Piece); 7]) -> Kit {
  var kit = Kit(plenty())
  for runner, (first, second) in pieces {
    kit.put_on(runner, first)
    kit.put_on(runner, second)
  }

  kit
}

// Makes one of the changes every 97 ticks, so that they land at all points of the beat.
pub fn step_with(edit crossing: Crossing, changes: [Change]) {
  if crossing.team.tick % 97 == 0 and changes.get(crossing.team.tick / 97) is some(change) {
    crossing.change(change)
  }

  crossing.step()
}

pub fn decided(boat: Boat, take kit: Kit) -> Crossing {
  var crossing = Crossing(boat, kit)
  while crossing.outcome == :undecided { crossing.step() }

  crossing
}

// Plays on to the finish line, and tries each of these swaps at its tick.
pub fn play_out(edit recording: Recording, swaps: [Swap]) {
  while not recording.crossing.is_over() {
    for swap in swaps {
      if swap.tick == recording.tick() { recording.change(swap.change) }
    }

    recording.step()
  }
}

pub fn recorded(boat: Boat, kit: Kit, swaps: [Swap]) -> Recording {
  var recording = Recording(boat, kit)
  play_out(edit recording, swaps)
  recording
}

pub fn swaps_at(tick: Int, changes: [Change]) -> List<Swap> {
  changes.map(change => Swap { tick, change })
}

// These save the first team, at seven seconds.
pub const rescue =
  swaps_at(840, [:take_off(3, :suit), :put_on(2, :balloons), :put_on(4, :balloons)])
