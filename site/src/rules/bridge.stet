// The drawbridge: two leaves that are hinged at the banks, and meet under the middle runner.
import ./ticks { eased, share_of, ticks_per_second }
import ./vector { Vector }
import ./wardrobe { Runner }

pub const leaf_length = 400.0
pub const water_level = 120.0
pub const raising_ticks = 4 * ticks_per_second

const raised_degrees = 80.0
const railing_height = 50.0
const spacing = 100.0
const middle_runner = 3

pub type Bridge { pub readonly degrees: F64, run: F64, rise: F64 }

// The bridge as it stands this long after the lever was pulled.
pub fn Bridge.new(tick: Int) -> Bridge {
  degrees = raised_degrees * eased(share_of(tick, raising_ticks))
  Bridge { degrees, run: degrees.to_radians().cos(), rise: degrees.to_radians().sin() }
}

// Where a runner's feet are, or none once the road has gone from under them.
pub fn Bridge.footing(self, runner: Runner) -> Vector? {
  if @road_left(runner) < 0.0 { none } else { @place_on_leaf(runner) }
}

// Where an end runner's hand is on the railing, which curls down to the road at a leaf's tip.
pub fn Bridge.handhold(self, runner: Runner) -> Vector {
  @place_on_leaf(runner) - Vector(0, (@road_left(runner) + 12.0).clamp(12.0, railing_height))
}

// The widening gap takes up rope, which drags everyone toward the tip of their leaf.
fn Bridge.road_left(self, runner: Runner) -> F64 {
  F64((runner - middle_runner).abs()) * spacing - leaf_length * (1.0 - @run)
}

fn Bridge.place_on_leaf(self, runner: Runner) -> Vector {
  side = if runner < middle_runner { -1.0 } else { 1.0 }
  from_hinge = leaf_length - max(@road_left(runner), 0.0)
  Vector(side * (leaf_length - from_hinge * @run), -from_hinge * @rise)
}
