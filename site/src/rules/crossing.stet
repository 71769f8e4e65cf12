// One crossing, from the pull of the lever until the boat has gone by or bounced off. It has no
// clock and no dice, so it depends on nothing but the boat, the outfits and the player's swaps.
import ./boats { Boat, arrival, passing_ticks }
import ./garland { is_in_river, leg_length }
import ./kit { Change, Kit }
import ./team { Team }
import ./ticks { share_of, ticks_per_second }
import ./vector { Vector }
import ./wardrobe { Piece, Runner, everyone, team_size }

// How long we go on watching once the outcome is known. A team that's still sinking by then is
// hurried down, and watched until it has settled.
const aftermath_ticks = 4 * ticks_per_second
const longest_fall_ticks = 19 * ticks_per_second / 2
pub const splash_ticks = 90

// A hurried fall gathers pace. Each time this long goes by, a tick gets one more step of physics.
const quickening_ticks = 15

const half_shoulder = 16.0

// Heights this close are a tie. A team that's dressed in mirror image never hangs exactly so.
const tie_height = 1.0

// What a boat has run into: someone's body, or only the rope between two neighbors.
pub type Snag = body(runner: Runner) | rope(back: Runner, front: Runner)

fn Snag.runners(self) -> List<Runner> {
  match self {
    :body(runner) => [runner]
    :rope(back, front) => [back, front]
  }
}

pub type Outcome = undecided | cleared(tick: Int) | snagged(tick: Int, snag: Snag, place: Vector)

pub type Crossing {
  pub readonly boat: Boat,
  pub readonly team: Team,
  pub readonly outcome: Outcome,
  // The tick at which each runner went into the river, if they did.
  pub readonly dunked_at: List<Int?>,
  pub readonly swaps: Int,
  // This is true for as long as nothing has lain in the heap since the lever was pulled.
  pub readonly has_carried_all: Bool,
}

pub fn Crossing.new(boat: Boat, take kit: Kit) -> Crossing {
  claim never uses Clock
  claim never uses Random

  Crossing {
    boat,
    has_carried_all: kit.is_heap_empty(),
    team: Team(kit),
    outcome: :undecided,
    dunked_at: List.filled(team_size, none),
    swaps: 0,
  }
}

// Changes an outfit in midair. It's too late once the boat has passed or struck.
pub fn Crossing.change(edit self, change: Change) {
  if @outcome != :undecided { return }
  before = @team.kit
  @team.kit.apply(change)
  if @team.kit != before { @swaps += 1 }
  if not @team.kit.is_heap_empty() { @has_carried_all = false }
}

pub fn Crossing.is_holding_on(self) -> Bool { @outcome is not :snagged(..) }

pub fn Crossing.step(edit self) {
  claim never uses Clock
  claim never uses Random

  in_steam = everyone.filter(runner => @boat.is_steaming_at(@team.waist(runner), @team.tick))
  @team.step(in_steam, @is_holding_on())
  if @outcome == :undecided and @team.tick >= arrival { @meet_boat() }
  @note_dunkings()
  @hurry_fall()
}

fn Crossing.hurry_fall(edit self) {
  :snagged(hit, _, _) = @outcome else return
  overdue = @team.tick - hit - aftermath_ticks
  if overdue <= 0 or not @team.is_heavier_than_air() { return }
  for _ in 0..overdue.ceil_div(quickening_ticks) {
    @team.sink()
    @note_dunkings()
  }
}

fn Crossing.note_dunkings(edit self) {
  for runner in everyone {
    is_wet = is_in_river(@team.waist(runner))
    if is_wet and @dunked_at[runner] is none { @dunked_at[runner] = @team.tick }
  }
}

fn Crossing.meet_boat(edit self) {
  if not @in_the_way().is_empty() {
    (snag, place) = @find_snag()
    @outcome = :snagged(@team.tick, snag, place)
    for runner in snag.runners() { @team.garland.shove(runner, Vector(0, -1500)) }
  } else if @team.tick >= arrival + passing_ticks {
    @outcome = :cleared(@team.tick)
  }
}

// What the boat hits, and where, given that something is in its way.
fn Crossing.find_snag(self) -> (Snag, Vector) {
  // It never hits a runner whom it doesn't touch, or blames the rope when it does touch someone.
  claim match result.0 {
    :body(runner) => @is_touching(runner)
    :rope(..) => not everyone.any(runner => @is_touching(runner))
  }

  touched = everyone.filter(runner => @is_touching(runner))
  if not touched.is_empty() {
    runner = touched[find_lowest(touched.map(other => @team.waist(other)))]
    return (:body(runner), @team.waist(runner))
  }

  caught = everyone.flat_map(runner => @rope_caught_beside(runner))
  lowest = caught[find_lowest(caught.map(point => point.place))]
  (:rope(lowest.back, lowest.back + 1), lowest.place)
}

// The position of the lowest of some places, or of the first of those that tie.
fn find_lowest(places: [Vector]) -> Size {
  bottom = places.map(place => place.y).max() else panic("the boat has met nothing")
  places.find_where(place => place.y >= bottom - tie_height) else panic("nothing is lowest")
}

// The runners whom the boat would hit if it were here now, or whose part of the rope it would.
pub fn Crossing.in_the_way(self) -> List<Runner> {
  everyone.filter(runner => @is_touching(runner) or not @rope_caught_beside(runner).is_empty())
}

// Whether the boat would meet a runner's body if it were here now.
fn Crossing.is_touching(self, runner: Runner) -> Bool {
  feet = @team.waist(runner) + Vector(0, leg_length)
  @boat.parts().any(part => part.covers(feet, margin: half_shoulder))
}

// A place on the stretch of rope that's in front of the runner `back`.
data RopePoint { back: Runner, place: Vector }

// Where each part of the boat would meet the rope, as far as halfway to each neighbor.
fn Crossing.rope_caught_beside(self, runner: Runner) -> List<RopePoint> {
  parts = @boat.parts()
  waist = @team.waist(runner)
  [runner - 1, runner + 1].filter_map(place => Runner.of(place)).flat_map(neighbor => {
    halfway = waist.toward(@team.waist(neighbor), 0.5)
    parts
      .filter_map(part => part.catches(waist, halfway))
      .map(place => RopePoint { back: min(runner, neighbor), place })
  })
}

pub fn Crossing.dunked(self) -> List<Runner> {
  everyone.filter(runner => @dunked_at[runner] is not none)
}

// A very light team settles as soon as it touches the river, so this waits for the splash too.
fn Crossing.is_coming_down(self) -> Bool {
  is_splashing = @dunked_at.any(dunked => dunked is some(tick) and @team.tick - tick < splash_ticks)
  @team.is_heavier_than_air() and (is_splashing or not @team.garland.has_settled())
}

pub fn Crossing.is_over(self) -> Bool {
  // However slowly a team sinks, it's over within ten seconds of the hit.
  claim if @outcome is :snagged(hit, _, _) and @team.tick - hit >= 10 * ticks_per_second { result }

  match @outcome {
    :undecided => false
    :snagged(tick, _, _) if @is_coming_down() => @team.tick >= tick + longest_fall_ticks
    :cleared(tick) | :snagged(tick, _, _) => @team.tick >= tick + aftermath_ticks
  }
}
