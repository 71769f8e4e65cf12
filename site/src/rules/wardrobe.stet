// The runners, the pieces that they can wear, and what each one weighs.

pub const team_size = 7

// A place on the rope, counted from the back of the team, which is on the left.
pub type Runner = Int where 0 <= it < team_size

pub const everyone: List<Runner> = [0, 1, 2, 3, 4, 5, 6]
pub const names: List<Text> = ["Ada", "Bert", "Cleo", "Dev", "Edie", "Finn", "Gus"]

// Everyone has room for one suit on their back, and one prop in their hand.
pub type Slot = prop | suit

// Weights are in kilograms. A bunch of balloons weighs less than nothing.
pub table Piece | label: Str      | slot: Slot | weight: Int {
  balloons      | "balloons"      | :prop      | -190
  umbrella      | "umbrella"      | :prop      | 3
  tuba          | "tuba"          | :prop      | 25
  magnet        | "magnet"        | :prop      | 20
  pepper        | "pepper pot"    | :prop      | 4
  cape          | "cape"          | :suit      | 5
  hedgehog      | "hedgehog suit" | :suit      | 15
  armor         | "armor"         | :suit      | 70
  chicken       | "chicken suit"  | :suit      | 10
}

pub const body_weight = 60

pub data Outfit { suit: Piece? = none, prop: Piece? = none }

pub fn Outfit.at(self, slot: Slot) -> Piece? {
  match slot {
    :suit => @suit
    :prop => @prop
  }
}

pub fn Outfit.has(self, piece: Piece) -> Bool { @at(piece.slot) == piece }

pub fn Outfit.changed(self, slot: Slot, piece: Piece?) -> Outfit {
  match slot {
    :suit => Outfit { suit: piece, prop: @prop }
    :prop => Outfit { suit: @suit, prop: piece }
  }
}

// What a runner in this outfit hangs on the rope.
pub fn Outfit.weight(self) -> Int {
  // Nobody is weightless, and it takes balloons to float. One bunch can hold up even a knight.
  claim if @suit != :balloons { result != 0 and (result < 0) == @has(:balloons) }

  body_weight + (@suit?.weight else 0) + (@prop?.weight else 0)
}
