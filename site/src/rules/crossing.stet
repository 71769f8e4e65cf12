// One crossing, from the pull of the lever until the boat has gone by or bounced off. It has no
// clock and no dice, so it depends on nothing but the boat, the outfits and the player's swaps.
import ./boats { Boat, arrival, passing_ticks }
import ./bridge { water_level }
import ./garland { leg_length }
import ./kit { Change, Kit }
import ./team { Team }
import ./ticks { ticks_per_second }
import ./vector { Vector }
import ./wardrobe { Piece, Runner, everyone, team_size }

// How long we go on watching once the outcome is known.
const aftermath_ticks = 4 * ticks_per_second

const half_shoulder = 16.0

pub type Outcome =
  | undecided
  | cleared(tick: Int)
  | snagged(tick: Int, runner: Runner, place: Vector)

pub type Crossing {
  pub readonly boat: Boat,
  pub readonly team: Team,
  pub readonly outcome: Outcome,
  // The tick at which each runner went into the river, if they did.
  pub readonly dunked_at: List<Int?>,
  pub readonly swaps: Int,
  // This is true for as long as nothing has lain in the heap since the lever was pulled.
  pub readonly has_carried_all: Bool,
}

pub fn Crossing.new(boat: Boat, take kit: Kit) -> Crossing {
  claim never uses Clock
  claim never uses Random

  Crossing {
    boat,
    has_carried_all: kit.is_heap_empty(),
    team: Team(kit),
    outcome: :undecided,
    dunked_at: List.filled(team_size, none),
    swaps: 0,
  }
}

// Changes an outfit in midair. It's too late once the boat has passed or struck.
pub fn Crossing.change(edit self, change: Change) {
  if @outcome != :undecided { return }
  before = @team.kit
  @team.kit.apply(change)
  if @team.kit != before { @swaps += 1 }
  if not @team.kit.is_heap_empty() { @has_carried_all = false }
}

pub fn Crossing.is_holding_on(self) -> Bool { @outcome is not :snagged(..) }

pub fn Crossing.step(edit self) {
  claim never uses Clock
  claim never uses Random

  in_steam = everyone.filter(runner => @boat.is_steaming_at(@team.waist(runner), @team.tick))
  @team.step(in_steam, @is_holding_on())
  if @outcome == :undecided and @team.tick >= arrival { @meet_boat() }

  for runner in everyone {
    is_wet = @team.waist(runner).y + leg_length > water_level
    if is_wet and @dunked_at[runner] is none { @dunked_at[runner] = @team.tick }
  }
}

fn Crossing.meet_boat(edit self) {
  if @in_the_way().max_by(runner => @team.waist(runner).y) is some(lowest) {
    @outcome = :snagged(@team.tick, lowest, @team.waist(lowest))
    @team.garland.shove(lowest, Vector(0, -1500))
  } else if @team.tick >= arrival + passing_ticks {
    @outcome = :cleared(@team.tick)
  }
}

// The runners whom the boat would hit if it were here now, or whose part of the rope it would.
pub fn Crossing.in_the_way(self) -> List<Runner> {
  parts = @boat.parts()
  everyone.filter(runner => {
    feet = @team.waist(runner) + Vector(0, leg_length)
    rope = @rope_beside(runner)
    parts.any(
      part => part.covers(feet, margin: half_shoulder) or rope.any(point => part.covers(point))
    )
  })
}

// Points along the rope, as far as halfway to each of a runner's neighbors.
fn Crossing.rope_beside(self, runner: Runner) -> List<Vector> {
  [runner - 1, runner + 1].filter_map(place => Runner.of(place)).flat_map(neighbor => {
    [0.25, 0.5].map(share => @team.waist(runner).toward(@team.waist(neighbor), share))
  })
}

pub fn Crossing.dunked(self) -> List<Runner> {
  everyone.filter(runner => @dunked_at[runner] is not none)
}

pub fn Crossing.is_over(self) -> Bool {
  match @outcome {
    :undecided => false
    :cleared(tick) | :snagged(tick, _, _) => @team.tick >= tick + aftermath_ticks
  }
}
