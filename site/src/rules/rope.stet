// The rope, which has a knot at each runner's waist. The physics only proposes where the knots
// should go. This file decides, in whole numbers, so that no force or rounding can part them.
import ./vector { Vector }
import ./wardrobe { Runner, team_size }

// The length of rope between neighbors, and the most that any pull can stretch it to.
pub const link_length = 108
pub const longest_link = 112

const grains_per_unit = 1000
const longest_link_grains = longest_link * grains_per_unit
const world_edge = 10_000_000

type Grains = Int where -world_edge <= it <= world_edge
data Knot { x: Grains, y: Grains }

pub type Rope { knots: List<Knot> }
  claim @knots.size == team_size
  // The rope never breaks.
  claim every i in 1..team_size { are_joined(@knots[i - 1], @knots[i]) }

// The limit is written out, so that a longer link in the code would break the claim.
spec fn are_joined(a: Knot, b: Knot) -> Bool {
  (b.x - a.x) * (b.x - a.x) + (b.y - a.y) * (b.y - a.y) <= 112_000 * 112_000
}

// Ties a knot at each of these points, or as near to it as the rope will reach.
pub fn Rope.new(points: [Vector]) -> Rope {
  require points.size == team_size

  var knots: List<Knot> = [knot_at(points[0])]
  for i in 1..team_size { knots.push(tethered(knots[i - 1], knot_at(points[i]))) }

  Rope { knots }
}

pub fn Rope.waist(self, runner: Runner) -> Vector {
  claim result.x.abs() <= 10001.0 and result.y.abs() <= 10001.0

  Vector(F64(@knots[runner].x), F64(@knots[runner].y)) / F64(grains_per_unit)
}

pub fn Rope.waists(self) -> List<Vector> { List.filled_by(team_size, runner => @waist(runner)) }

// The same rope, moved straight down if its lowest knot is above this level.
pub fn Rope.lowered_to(self, level: Int) -> Rope {
  require level.abs() * grains_per_unit <= world_edge
  claim any runner: Runner { result.waist(runner).y > F64(level) - 0.5 }

  lowest = @knots.map(knot => knot.y).max() else panic("the rope has no knots")
  drop = max(level * grains_per_unit - lowest, 0)
  Rope { knots: @knots.map(knot => Knot { x: knot.x, y: knot.y + drop }) }
}

fn knot_at(point: Vector) -> Knot { Knot { x: in_grains(point.x), y: in_grains(point.y) } }

fn in_grains(length: F64) -> Grains {
  (length * F64(grains_per_unit)).round().to_int_clamped(-world_edge, world_edge)
}

// Hauls a knot in toward its neighbor, a hundredth at a time, until the rope reaches it.
fn tethered(neighbor: Knot, wanted: Knot) -> Knot {
  claim are_joined(neighbor, result)
  claim if are_joined(neighbor, wanted) { result == wanted }
  claim terminates

  var across = wanted.x - neighbor.x, down = wanted.y - neighbor.y
  while across * across + down * down > longest_link_grains * longest_link_grains {
    decreases across.abs() + down.abs()

    across = across * 99 / 100
    down = down * 99 / 100
  }

  Knot { x: neighbor.x + across, y: neighbor.y + down }
}
