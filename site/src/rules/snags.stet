// What a boat would run into, if it were under the rope now.
import ./boats { Boat, Part, catches_any_point, is_well_inside }
import ./garland { leg_length }
import ./rope { Rope }
import ./vector { Vector }
import ./wardrobe { Runner, everyone, team_size }

part proofs/snags

const half_shoulder = 16.0

// Heights this close are a tie. A team that's dressed in mirror image never hangs exactly so.
const tie_height = 1.0

// What a boat has run into: someone's body, or only the rope between two neighbors.
pub type Snag = body(runner: Runner) | rope(back: Runner, front: Runner)

pub fn Snag.runners(self) -> List<Runner> {
  match self {
    :body(runner) => [runner]
    :rope(back, front) => [back, front]
  }
}

// A body reaches 16 to each side of its waist, and 55 below it.
spec fn meets_body(boat: Boat, waist: Vector) -> Bool {
  any part in boat.parts() {
    (waist.x - part.x).abs() < part.width / 2.0 + 16.0 and waist.y + 55.0 > part.top
  }
}

// No body and no rope meets the boat.
pub spec fn is_clear(boat: Boat, rope: Rope) -> Bool {
  every runner: Runner {
    not meets_body(boat, rope.waist(runner)) and is_clear_beside(boat, rope, runner)
  }
}

spec fn is_clear_beside(boat: Boat, rope: Rope, runner: Runner) -> Bool {
  every part in boat.parts() {
    (runner == 0 or catch_toward(part, rope, runner, runner - 1) is none)
      and (runner == team_size - 1 or catch_toward(part, rope, runner, runner + 1) is none)
  }
}

// When a team is clear, no point of the rope is more than a hundredth of a pixel inside the boat.
// Each stretch is covered in two halves, one from each of its ends.
pub proof fn all_rope_is_clear(
  boat: Boat,
  rope: Rope,
  part: Part,
  runner: Runner,
  neighbor: Runner,
  share: F64,
) {
  require is_clear(boat, rope), any other in boat.parts() { identical(other, part) }
  require (neighbor - runner).abs() == 1, 0.0 <= share <= 0.5

  claim not is_well_inside(part, rope.waist(runner).toward(rope.waist(neighbor), share), 0.01)

  (from, to) = (rope.waist(runner), rope.waist(neighbor))
  halves(from.x, to.x, share)
  halves(from.y, to.y, share)
  prove catch_toward(part, rope, runner, neighbor) is none
  if is_well_inside(part, from.toward(to, share), 0.01) {
    halfway = from.toward(to, 0.5)
    stays_inside(part, from.toward(to, share), from.toward(halfway, 2.0 * share))
    catches_any_point(part, from, halfway, 2.0 * share)
  }
}

// The boat meets what the snag names, at this place. It blames the rope only if it touches nobody.
pub spec fn is_true_snag(boat: Boat, rope: Rope, snag: Snag, place: Vector) -> Bool {
  match snag {
    :body(runner) => meets_body(boat, rope.waist(runner))
      and identical(place, rope.waist(runner))
      and every other: Runner {
        if meets_body(boat, rope.waist(other)) { not (place.y < rope.waist(other).y - 1.0) }
      }
    :rope(back, front) => front == back + 1
      and (every runner: Runner { not meets_body(boat, rope.waist(runner)) })
      and is_caught_at(boat, rope, back, front, place)
  }
}

spec fn is_caught_at(boat: Boat, rope: Rope, back: Runner, front: Runner, place: Vector) -> Bool {
  any part in boat.parts() {
    identical(catch_toward(part, rope, back, front), some(place))
      or identical(catch_toward(part, rope, front, back), some(place))
  }
}

// The runners whom the boat would hit, or whose part of the rope it would.
pub fn in_the_way(boat: Boat, rope: Rope) -> List<Runner> {
  claim result.is_empty() == is_clear(boat, rope)

  everyone.filter(runner => {
    is_touching(boat, rope.waist(runner)) or not caught_beside(boat, rope, runner).is_empty()
  })
}

// What the boat hits, and where, given that something is in its way.
pub fn find_snag(boat: Boat, rope: Rope) -> (Snag, Vector) {
  claim is_true_snag(boat, rope, result.0, result.1)

  touched = everyone.filter(runner => is_touching(boat, rope.waist(runner)))
  if not touched.is_empty() {
    waists = touched.map(runner => rope.waist(runner))
    lowest = find_lowest(waists)
    prove every other in touched { not (waists[lowest].y < rope.waist(other).y - 1.0) }
    prove every other: Runner { touched.has(other) == is_touching(boat, rope.waist(other)) }
    return (:body(touched[lowest]), waists[lowest])
  }

  caught = everyone.flat_map(runner => caught_beside(boat, rope, runner))
  lowest = caught[find_lowest(caught.map(point => point.place))]
  (:rope(lowest.back, lowest.back + 1), lowest.place)
}

// The position of the lowest of some places, or of the first of those that tie.
fn find_lowest(places: [Vector]) -> Size {
  claim result < places.size
  claim every place in places { not (places[result].y < place.y - tie_height) }

  bottom = places.map(place => place.y).max() else panic("the boat has met nothing")
  places.find_where(place => place.y >= bottom - tie_height) else panic("nothing is lowest")
}

// Whether the boat would meet the body of a runner whose waist is here.
fn is_touching(boat: Boat, waist: Vector) -> Bool {
  claim result == meets_body(boat, waist)

  feet = Vector(waist.x, waist.y + leg_length)
  boat.parts().any(part => part.covers(feet, margin: half_shoulder))
}

// A place on the stretch of rope that's in front of the runner `back`.
data RopePoint { back: Runner, place: Vector }

// Where the boat would meet the rope on each side of a runner.
fn caught_beside(boat: Boat, rope: Rope, runner: Runner) -> List<RopePoint> {
  claim result.is_empty() == is_clear_beside(boat, rope, runner)
  claim every point in result {
    point.back + 1 < team_size and is_caught_at(boat, rope, point.back, point.back + 1, point.place)
  }

  parts = boat.parts()
  [runner - 1, runner + 1].filter_map(place => Runner.of(place)).flat_map(neighbor => {
    parts
      .filter_map(part => catch_toward(part, rope, runner, neighbor))
      .map(place => RopePoint { back: min(runner, neighbor), place })
  })
}

// Where a part would meet the rope, from a runner as far as halfway to their neighbor.
fn catch_toward(part: Part, rope: Rope, runner: Runner, neighbor: Runner) -> Vector? {
  waist = rope.waist(runner)
  part.catches(waist, waist.toward(rope.waist(neighbor), 0.5))
}
