import ./boats { Boat }
import ./crossing { Crossing }
import ./kit { Kit }
import ./wardrobe { Piece }

// Reads a team such as "- tuba cape hedgehog armor+balloons - -", from the back to the front.
pub fn pieces_of(team: Str) -> List<List<Piece>> {
  team.split(' ').list().map(outfit => {
    names = outfit.split('+').list().filter(name => name != "-")
    names.map(name => Piece.from_name(name) else panic("no such piece"))
  })
}

// Dresses such a team from this stock, which has to have enough of everything.
pub fn dressed_from(take stock: List<Piece>, team: Str) -> Kit {
  var kit = Kit(stock)
  for runner, pieces in pieces_of(team) {
    for piece in pieces {
      if kit.in_heap(piece) == 0 { panic("the heap has run out") }
      kit.put_on(runner, piece)
    }
  }

  kit
}

pub fn dressed(team: Str) -> Kit { dressed_from(plenty(), team) }

pub fn plenty() -> List<Piece> { Piece.all.flat_map(piece => List.filled(7, piece)) }

pub fn played(boat: Boat, take kit: Kit) -> Crossing {
  var crossing = Crossing(boat, kit)
  while not crossing.is_over() { crossing.step() }

  crossing
}
