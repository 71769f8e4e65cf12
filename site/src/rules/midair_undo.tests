import random

import ./helpers { dressed_from }
import ./team_code
import ./wardrobe { Piece, everyone }

type Step = swap(Change) | pop(Runner) | undo

data Play { kit: Kit, history: MidairUndo = MidairUndo() }

// Returns false for an undo that has nothing to take back.
fn Play.take_step(edit self, step: Step) -> Bool {
  match step {
    :swap(change) => {
      @history.note(@kit, change)
      if @kit.allows(change) { @kit.apply(change) }
    }
    :pop(runner) => @kit.burst_balloons(runner)
    :undo => {
      if not @history.can_undo(@kit) { return false }
      change = @history.take_back(@kit) else panic("it had nothing to take back")
      expect @kit.allows(change)
      @kit.apply(change)
    }
  }

  true
}

// Ada starts with a tuba and Bert with balloons. This lists the team after each undo that follows.
fn undone(bunches: Size, steps: [Step]) -> List<Text> {
  stock = List.filled(bunches, Piece.balloons) + [:tuba, :cape]
  var play = Play { kit: dressed_from(stock, "tuba balloons") }, teams = List<Text>()
  for step in steps { _ = play.take_step(step) }

  while play.take_step(:undo) { teams.push(team_code.write(play.kit).replace("-----", "")) }

  teams
}

test "each kind of swap is taken back, and one that changed nothing is none" {
  steps: List<Step> = [
    :swap(:put_on(0, :balloons)),
    :swap(:trade(0, 1, :prop)),
    :swap(:take_off(1, :prop)),
    :swap(:trade(0, 1, :prop)),
  ]
  expect undone(2, steps) == ["balloons-", "balloons-balloons", "tuba-balloons"]
}

test "a piece that was traded for balloons goes back after they burst, and no fresh bunch is used" {
  expect undone(3, [:swap(:put_on(0, :balloons)), :pop(0)]) == ["tuba-balloons"]
  expect undone(3, [:swap(:trade(0, 1, :prop)), :pop(0)]) == ["tuba-"]
  expect undone(3, [:swap(:trade(1, 0, :prop)), :pop(0)]) == ["tuba-"]
}

test "a swap whose only piece has burst is passed over" {
  expect undone(3, [:swap(:put_on(2, :balloons)), :swap(:trade(2, 3, :prop)), :pop(3)]) == []
  expect undone(3, [:swap(:put_on(0, :cape)), :swap(:trade(1, 2, :prop)), :pop(2)]) == ["tuba-"]
}

test "balloons that the swap didn't move stay burst" {
  expect undone(3, [:swap(:put_on(1, :cape)), :pop(1)]) == ["tuba-"]
}

test "balloons that went to the heap come back only if it still has a bunch" {
  rest: List<Step> = [:swap(:put_on(2, :balloons)), :pop(2)]
  expect undone(2, [Step.swap(:take_off(1, :prop))] + rest) == ["tuba-balloons"]
  expect undone(1, [Step.swap(:take_off(1, :prop))] + rest) == []
  expect undone(1, [Step.swap(:take_off(0, :prop)), Step.swap(:put_on(1, :tuba))] + rest)
    == ["-", "tuba-"]
}

// A slow model, in which each piece is followed by its number, and a change is the moves of the
// pieces that it moved.
type Place = heap | on(Runner) | burst
data Move { number: Size, from: Place, to: Place }
data Model { pieces: List<Piece>, places: List<Place>, changes: List<List<Move>> = [] }

fn Model.find(self, place: Place, is_wanted: fn(Piece) -> Bool) -> Size? {
  for number, piece in @pieces {
    if @places[number] == place and is_wanted(piece) { return number }
  }

  none
}

fn Model.worn(self, runner: Runner, slot: Slot) -> Size? {
  @find(:on(runner), piece => piece.slot == slot)
}

fn Model.hand(edit self, given: Size?, to: Place) {
  number = given else return
  var moves: List<Move> = [Move { number, from: @places[number], to }]
  if to is :on(runner) and @worn(runner, @pieces[number].slot) is some(other) {
    if @pieces[other] == @pieces[number] { return }
    moves.push(Move { number: other, from: to, to: @places[number] })
  }

  for move in moves { @places[move.number] = move.to }

  @changes.push(moves)
}

// A piece goes back if it's still where the change left it. In the heap, any like it will do.
fn Model.undo(edit self) -> Bool {
  while @changes.pop() is some(moves) {
    found = moves.filter_map(move => {
      @find(move.to, piece => piece == @pieces[move.number]).map(number => (number, move.from))
    })

    for (number, from) in found { @places[number] = from }

    if not found.is_empty() { return true }
  }

  false
}

fn Model.take_step(edit self, step: Step) -> Bool {
  match step {
    :swap(:put_on(runner, wanted)) => @hand(@find(:heap, piece => piece == wanted), :on(runner))
    :swap(:take_off(runner, slot)) => @hand(@worn(runner, slot), :heap)
    :swap(:trade(one, other, slot)) => @hand(@worn(one, slot), :on(other))
    :pop(runner) => {
      if @find(:on(runner), piece => piece == :balloons) is some(bunch) { @places[bunch] = :burst }
    }
    :undo => return @undo()
  }

  true
}

const small_stock: List<Piece> = [
  :balloons, :balloons, :balloons, :tuba, :tuba, :umbrella, :cape, :armor,
]

// These keep to three runners, and mostly to props, so that the steps meet.
fn any_step(edit dice: random.Rng) -> Step {
  (one, other) = (everyone[dice.below(3)], everyone[dice.below(3)])
  piece = small_stock[dice.below(small_stock.size)]
  match dice.below(10) {
    0..=2 => :swap(:put_on(one, piece))
    3 => :swap(:take_off(one, piece.slot))
    4..=5 => :swap(:trade(one, other, piece.slot))
    6 => :pop(one)
    else => :undo
  }
}

test "any run of swaps, pops and undos agrees with a model that follows each piece" (seed: u32) {
  var dice = random.new(seed), play = Play { kit: Kit(small_stock) }
  var model = Model { pieces: small_stock, places: List.filled(small_stock.size, Place.heap) }
  for step in List.filled_by(60, _ => any_step(edit dice)) + List.filled(30, Step.undo) {
    expect play.take_step(step) == model.take_step(step)
    expect play.kit.burst_bunches == model.places.count(place => place == :burst)
    for runner in everyone {
      for slot in Slot.all {
        expect play.kit.outfits[runner].at(slot)
          == model.worn(runner, slot).map(number => small_stock[number])
      }
    }
  }
}
