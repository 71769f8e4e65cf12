// The physics of seven bodies on one rope. It knows nothing of costumes but the loads they cause.
import ./bridge { Bridge, water_level }
import ./rope { Rope, link_length }
import ./ticks { in_seconds, ticks_per_second }
import ./vector { Vector }
import ./wardrobe { Outfit, Runner, body_weight, team_size }

// From the waist to the soles.
pub const leg_length = 55.0

const gravity = 700.0
const tick_seconds = in_seconds(1)
const air_drag = 1.3
const tightening_passes = 12
const elbow_room = 72.0

const lowering_speed = 12.0
const settled_speed = 0.5

// The soles under a waist at this level are just in the river.
const wading_waist = 66

// The end runners' arms are springs, which is how the rest of the rope feels their weight too.
const arm_length = 44.0
const arm_stiffness = 10.0
const longest_arm = 125.0

// The force is in kilograms, like a weight, and the drag is the share of speed lost in a second.
pub data Load { mass: F64, force: Vector, drag: F64 }

pub fn Load.new(outfit: Outfit) -> Load {
  Load {
    mass: F64(body_weight + (outfit.suit?.weight else 0) + max(outfit.prop?.weight else 0, 0)),
    force: Vector(0, F64(outfit.weight())),
    drag: if outfit.has(:umbrella) or outfit.has(:balloons) { 3.0 * air_drag } else { air_drag },
  }
}

pub type Garland { pub readonly rope: Rope, pub readonly velocities: List<Vector> }

// The team on the closed bridge, once anyone who has balloons has bobbed up off it.
pub fn Garland.new(outfits: [Outfit]) -> Garland {
  closed = Bridge(0)
  waists = List.filled_by(team_size, runner => {
    standing_waist(closed, runner) else panic("the closed bridge has a gap")
  })

  var garland = Garland { rope: Rope(waists), velocities: List.filled(team_size, Vector {}) }
  loads = outfits.map(outfit => Load(outfit))
  for _ in 0..ticks_per_second { garland.step(closed, loads) }

  garland
}

pub fn Garland.shove(edit self, runner: Runner, velocity: Vector) {
  @velocities[runner] += velocity
}

// Moves everyone on by a tick, as if they were free, and then lets the rope pull them back.
pub fn Garland.step(edit self, bridge: Bridge, loads: [Load], is_holding_on: Bool = true) {
  before = @rope.waists()
  var waists = List.filled_by(team_size, runner => {
    var load = loads[runner]
    if is_holding_on and is_at_end(runner) {
      load.force += arm_pull(before[runner], bridge.handhold(runner))
    }

    before[runner] + accelerated(@velocities[runner], buoyed(load, before[runner])) * tick_seconds
  })

  if not is_holding_on { spread(edit waists, loads) }
  floors = List.filled_by(team_size, runner => standing_waist(bridge, runner))
  for _ in 0..tightening_passes {
    tighten(edit waists, loads)
    if is_holding_on { keep_hold(edit waists, bridge) }
    keep_on_road(edit waists, floors)
  }

  @rope = Rope(waists)
  for runner in 0..team_size {
    @velocities[runner] = (@rope.waist(runner) - before[runner]) / tick_seconds
  }
}

// A step of a hurried fall. A team that's a kilogram heavier than air would take many minutes to
// come down, so it's also lowered as far as the river. Weighing it down would do too, but could
// dunk someone whom the balloons should keep dry.
pub fn Garland.sink(edit self, bridge: Bridge, loads: [Load]) {
  @step(bridge, loads, is_holding_on: false)
  waists = @rope.waists()
  if not waists.any(is_in_river) {
    @rope = Rope(waists.map(waist => waist + Vector(0, lowering_speed * tick_seconds)))
  }
}

// How many steps of a hurried fall would take the fastest runner this far up or down.
pub fn Garland.steps_to_go(self, distance: Int) -> Int {
  fastest = @velocities.map(velocity => velocity.y.abs()).max() else panic("there are no runners")
  (F64(distance) / ((fastest + lowering_speed) * tick_seconds)).floor().to_int()
    else panic("no speed")
}

// Lowers the team until someone's soles are within this height of being in the river.
pub fn Garland.lower_to(edit self, height: Int) {
  claim if height == 0 {
    any runner: Runner { is_in_river(@rope.waist(runner)) }
  }

  @rope = @rope.lowered_to(wading_waist - height)
}

// Whether the team has reached the river, and nobody is still rising or sinking.
pub fn Garland.has_settled(self) -> Bool {
  claim if result {
    any runner: Runner { is_in_river(@rope.waist(runner)) }
  }

  @rope.waists().any(is_in_river) and @velocities.all(velocity => velocity.y.abs() < settled_speed)
}

pub fn is_in_river(waist: Vector) -> Bool { waist.y + leg_length > water_level }

pub fn is_at_end(runner: Runner) -> Bool { runner == 0 or runner == team_size - 1 }

fn standing_waist(bridge: Bridge, runner: Runner) -> Vector? {
  bridge.footing(runner).map(feet => feet - Vector(0, leg_length))
}

// An arm stiffens as it stretches, so that even a team of knights leaves it looking like an arm.
fn arm_pull(waist: Vector, handhold: Vector) -> Vector {
  reach = handhold - waist
  stretch = max(reach.length() - arm_length, 0.0)
  reach.with_length(arm_stiffness * stretch * (1.0 + stretch / 12.0))
}

// The river is thick enough to float anyone, at about the chin.
fn buoyed(load: Load, waist: Vector) -> Load {
  depth = waist.y + leg_length - water_level
  if depth <= 0.0 { return load }
  Load { mass: load.mass, force: load.force - Vector(0, load.mass * depth / 82.0), drag: 5.0 }
}

fn accelerated(velocity: Vector, load: Load) -> Vector {
  (velocity + load.force * (gravity * tick_seconds / load.mass)) * (1.0 - load.drag * tick_seconds)
}

// Draws the two ends of each stretched link together. The lighter runner moves the further.
fn tighten(edit waists: List<Vector>, loads: [Load]) {
  for front in 1..team_size {
    back = front - 1
    link = waists[front] - waists[back]
    length = link.length()
    if length <= F64(link_length) { continue }
    excess = link * (1.0 - F64(link_length) / length)
    back_share = loads[front].mass / (loads[back].mass + loads[front].mass)
    waists[back] += excess * back_share
    waists[front] -= excess * (1.0 - back_share)
  }
}

// Once the ends let go, nothing pulls the rope straight, so neighbors elbow each other apart.
// The lighter one gives way the more, or else the team would row itself sideways as it fell.
fn spread(edit waists: List<Vector>, loads: [Load]) {
  for front in 1..team_size {
    back = front - 1
    push = 0.008 * max(elbow_room - (waists[front].x - waists[back].x), 0.0)
    back_share = loads[front].mass / (loads[back].mass + loads[front].mass)
    waists[back].x -= push * back_share
    waists[front].x += push * (1.0 - back_share)
  }
}

// However many jerks come at once, an arm stretches only so far.
fn keep_hold(edit waists: List<Vector>, bridge: Bridge) {
  for end in [0, team_size - 1] {
    handhold = bridge.handhold(end)
    arm = waists[end] - handhold
    if arm.length() > longest_arm { waists[end] = handhold + arm.with_length(longest_arm) }
  }
}

// Whoever still has road under them keeps their place on it, though they may float above it.
fn keep_on_road(edit waists: List<Vector>, floors: [Vector?]) {
  for runner, floor in floors {
    if floor is some(lowest) {
      waists[runner] = Vector(lowest.x, min(waists[runner].y, lowest.y))
    }
  }
}
