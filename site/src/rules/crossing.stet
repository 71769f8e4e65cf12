// One crossing, from the pull of the lever until the boat has gone by or bounced off. It has no
// clock and no dice, so it depends on nothing but the boat, the outfits and the player's swaps.
import ./boats { Boat, arrival, is_steam_up, passing_ticks }
import ./garland { is_in_river }
import ./kit { Change, Kit }
import ./snags { Snag }
import ./team { Team, has_only_popped, is_sequel }
import ./ticks { ticks_per_second }
import ./vector { Vector }
import ./wardrobe { Piece, Runner, everyone, team_size }

// How long we go on watching once the outcome is known. A team that's still sinking by then is
// hurried down, and watched until it has settled.
const aftermath_ticks = 4 * ticks_per_second
const longest_fall_ticks = 19 * ticks_per_second / 2
pub const splash_ticks = 90

// A hurried fall gathers pace. Each time this long goes by, a tick gets one more step of physics.
const quickening_ticks = 15

// It isn't hurried to more than about this far in a tick, or it wouldn't be seen.
const steepest_fall = 8

// A team that's too high to reach the river this long after the hit is lowered at that speed.
const landing_ticks = longest_fall_ticks - ticks_per_second

pub type Outcome = undecided | cleared(tick: Int) | snagged(tick: Int, snag: Snag, place: Vector)

pub type Crossing {
  pub readonly boat: Boat,
  pub readonly team: Team,
  pub readonly outcome: Outcome,
  // The tick at which each runner went into the river, if they did.
  pub readonly dunked_at: List<Int?>,
  pub readonly swap_count: Int,
  // This is true for as long as nothing has lain in the heap since the lever was pulled.
  pub readonly has_carried_all: Bool,
}
  // Every crossing is decided while the boat is under the rope, and is cleared only once she's
  // through.
  claim match @outcome {
    :undecided => 0 <= @team.tick < arrival + passing_ticks
    :cleared(tick) => tick == arrival + passing_ticks and tick <= @team.tick
    :snagged(tick, _, _) => arrival <= tick <= arrival + passing_ticks and tick <= @team.tick
  }
  // At every tick of her passing, a team that hasn't been hit is clear of her.
  claim if arrival <= @team.tick <= arrival + passing_ticks and @outcome is not :snagged(..) {
    snags.is_clear(@boat, @team.garland.rope)
  }
  // Nothing changes the boat, or an outcome that's known.
  claim every method {
    @boat == old @boat and (old @outcome == :undecided or identical(@outcome, old @outcome))
  }
  // The story only grows, and whoever reacts was wearing the piece.
  claim every pub method {
    is_sequel(old @team.story, @team.story, old @team.kit, @team.tick)
  }
  claim @dunked_at.size == team_size
  // Anyone who's in the river is counted as dunked, and nothing ever dries them.
  claim every runner: Runner {
    if is_in_river(@team.waist(runner)) { @dunked_at[runner] is not none }
  }
  claim every method {
    every runner: Runner {
      (old @dunked_at)[runner] is none or @dunked_at[runner] == (old @dunked_at)[runner]
    }
  }
  // The whole heap counts as carried until something is put down, and never again after that.
  claim if @has_carried_all { @team.kit.is_heap_empty() }
  claim every method {
    @has_carried_all == (old @has_carried_all and @team.kit.is_heap_empty())
  }
  // Apart from pops, outfits only change by a swap, and every swap is counted.
  claim every method except [change] {
    @swap_count == old @swap_count and has_only_popped(old @team.kit, @team.kit)
  }

pub fn Crossing.new(boat: Boat, take kit: Kit) -> Crossing {
  claim never uses Clock
  claim never uses Random
  claim result.team.tick == 0 and result.outcome == :undecided
  claim result.boat == boat and result.team.kit == old kit and result.team.story.events.is_empty()
  claim result.swap_count == 0 and result.has_carried_all == result.team.kit.is_heap_empty()
  claim every runner: Runner {
    result.dunked_at[runner] is none or is_in_river(result.team.waist(runner))
  }

  team = Team(kit)
  Crossing {
    boat,
    has_carried_all: team.kit.is_heap_empty(),
    dunked_at: with_dunkings(List.filled(team_size, none), team),
    team,
    outcome: :undecided,
    swap_count: 0,
  }
}

// Changes an outfit in midair. It's too late once the boat has passed or struck.
pub fn Crossing.change(edit self, change: Change) {
  claim @team.tick == old @team.tick and identical(@outcome, old @outcome)
  claim if old @outcome != :undecided { identical(self, old self) }
  claim @dunked_at == old @dunked_at
  claim @swap_count == old @swap_count + (if @team.kit == old @team.kit { 0 } else { 1 })

  if @outcome != :undecided { return }
  before = @team.kit
  @team.change(change)
  if @team.kit != before { @swap_count += 1 }
  if not @team.kit.is_heap_empty() { @has_carried_all = false }
}

pub fn Crossing.is_holding_on(self) -> Bool { @outcome is not :snagged(..) }

// The steam is drawn, and lifts umbrellas, just while this is true.
pub fn Crossing.has_plumes(self) -> Bool { @outcome == :undecided and is_steam_up(@team.tick) }

pub fn Crossing.step(edit self) {
  claim never uses Clock
  claim never uses Random

  // Each step comes to an end, and moves time on by one tick, even in a hurried fall.
  claim terminates
  claim @team.tick == old @team.tick + 1

  // A hit is recorded at the tick when it happens, and is true of where everyone then hangs.
  claim if old @outcome == :undecided and @outcome is :snagged(tick, snag, place) {
    tick == @team.tick and snags.is_true_snag(@boat, @team.garland.rope, snag, place)
  }

  // A team that's heavier than air never floats off, however high it has been carried.
  claim if @is_over()
      and @outcome is :snagged(..)
      and @team.kit.outfits.sum(outfit => outfit.weight()) > 0 {
    any runner: Runner { @dunked_at[runner] is not none }
  }

  @move_on()
  @hurry_fall()
}

fn Crossing.move_on(edit self) {
  claim @team.tick == old @team.tick + 1
  claim has_dunked_only_the_wet(old @dunked_at, self)

  in_steam = everyone.filter(runner => {
    @has_plumes() and @boat.is_in_plume(@team.waist(runner), @team.tick)
  })

  @team.step(in_steam, @is_holding_on())
  if @outcome == :undecided and @team.tick >= arrival { @outcome = meet_boat(@boat, edit @team) }
  @dunked_at = with_dunkings(@dunked_at, @team)
}

fn Crossing.hurry_fall(edit self) {
  // Hurrying takes no time, and does nothing to a team that's holding on.
  claim @team.tick == old @team.tick
  claim if old @outcome is not :snagged(..) { identical(self, old self) }
  claim if @outcome is :snagged(hit, _, _) and @team.is_heavier_than_air() {
    @team.tick < hit + landing_ticks or any runner: Runner { @dunked_at[runner] is not none }
  }

  :snagged(hit, _, _) = @outcome else return
  overdue = @team.tick - hit - aftermath_ticks
  if overdue <= 0 or not @team.is_heavier_than_air() { return }

  // The tick has had one step already. It always gets another, which ends any chain.
  room = max(@team.garland.steps_to_go(steepest_fall) - 1, 1)
  for _ in 0..min(overdue.ceil_div(quickening_ticks), room) { @sink() }

  if @dunked().is_empty() {
    @lower_to(steepest_fall * max(hit + landing_ticks - @team.tick, 0))
  }
}

// Each move of a hurried fall is a method, so that the type's claims hold between the ticks too.
fn Crossing.sink(edit self) {
  proved require @outcome is :snagged(..)
  claim has_dunked_only_the_wet(old @dunked_at, self)

  @team.sink()
  @dunked_at = with_dunkings(@dunked_at, @team)
}

fn Crossing.lower_to(edit self, height: Int) {
  proved require @outcome is :snagged(..)
  claim has_dunked_only_the_wet(old @dunked_at, self)

  @team.garland.lower_to(height)
  @dunked_at = with_dunkings(@dunked_at, @team)
}

// Whoever has just been counted as dunked is in the river, and went in at this tick.
spec fn has_dunked_only_the_wet(before: [Int?], crossing: Crossing) -> Bool {
  every runner: Runner {
    if before.get(runner) != some(crossing.dunked_at[runner]) {
      is_in_river(crossing.team.waist(runner)) and crossing.dunked_at[runner] == crossing.team.tick
    }
  }
}

fn with_dunkings(take dunked_at: List<Int?>, team: Team) -> List<Int?> {
  for runner in 0..team_size {
    is_wet = is_in_river(team.waist(runner))
    if is_wet and dunked_at[runner] is none { dunked_at[runner] = team.tick }
  }

  dunked_at
}

// How things stand at a tick when the boat is under the rope. Whoever it strikes is flung upward.
fn meet_boat(boat: Boat, edit team: Team) -> Outcome {
  if snags.in_the_way(boat, team.garland.rope).is_empty() {
    return if team.tick >= arrival + passing_ticks { :cleared(team.tick) } else { :undecided }
  }

  (snag, place) = snags.find_snag(boat, team.garland.rope)
  for runner in snag.runners() { team.garland.shove(runner, Vector(0, -1500)) }

  :snagged(team.tick, snag, place)
}

// The runners whom the boat would hit if it were here now, or whose part of the rope it would.
pub fn Crossing.in_the_way(self) -> List<Runner> { snags.in_the_way(@boat, @team.garland.rope) }

pub fn Crossing.dunked(self) -> List<Runner> {
  claim every runner: Runner { result.has(runner) == (@dunked_at[runner] is not none) }

  everyone.filter(runner => @dunked_at[runner] is not none)
}

// A very light team settles as soon as it touches the river, so this waits for the splash too.
fn Crossing.is_coming_down(self) -> Bool {
  is_splashing = @dunked_at.any(dunked => dunked is some(tick) and @team.tick - tick < splash_ticks)
  @team.is_heavier_than_air() and (is_splashing or not @team.garland.has_settled())
}

pub fn Crossing.is_over(self) -> Bool {
  // However slowly a team sinks, it's over within ten seconds of the hit.
  claim if @outcome is :snagged(hit, _, _) and @team.tick - hit >= 10 * ticks_per_second { result }

  // No crossing goes on for more than 32 seconds, or ends before its outcome has been watched.
  claim if @team.tick >= 32 * ticks_per_second { result }
  claim if result {
    match @outcome {
      :undecided => false
      :cleared(tick) | :snagged(tick, _, _) => @team.tick - tick >= 4 * ticks_per_second
    }
  }

  match @outcome {
    :undecided => false
    :snagged(tick, _, _) if @is_coming_down() => @team.tick >= tick + longest_fall_ticks
    :cleared(tick) | :snagged(tick, _, _) => @team.tick >= tick + aftermath_ticks
  }
}
