// What a boat would run into, if it were under the rope now.
import ./boats { Boat }
import ./garland { leg_length }
import ./rope { Rope }
import ./vector { Vector }
import ./wardrobe { Runner, everyone }

const half_shoulder = 16.0

// Heights this close are a tie. A team that's dressed in mirror image never hangs exactly so.
const tie_height = 1.0

// What a boat has run into: someone's body, or only the rope between two neighbors.
pub type Snag = body(runner: Runner) | rope(back: Runner, front: Runner)

pub fn Snag.runners(self) -> List<Runner> {
  match self {
    :body(runner) => [runner]
    :rope(back, front) => [back, front]
  }
}

// The runners whom the boat would hit, or whose part of the rope it would.
pub fn in_the_way(boat: Boat, rope: Rope) -> List<Runner> {
  everyone.filter(runner => {
    is_touching(boat, rope.waist(runner)) or not caught_beside(boat, rope, runner).is_empty()
  })
}

// What the boat hits, and where, given that something is in its way.
pub fn find_snag(boat: Boat, rope: Rope) -> (Snag, Vector) {
  // It never hits a runner whom it doesn't touch, or blames the rope when it does touch someone.
  claim match result.0 {
    :body(runner) => is_touching(boat, rope.waist(runner))
    :rope(..) => not everyone.any(runner => is_touching(boat, rope.waist(runner)))
  }

  touched = everyone.filter(runner => is_touching(boat, rope.waist(runner)))
  if not touched.is_empty() {
    runner = touched[find_lowest(touched.map(other => rope.waist(other)))]
    return (:body(runner), rope.waist(runner))
  }

  caught = everyone.flat_map(runner => caught_beside(boat, rope, runner))
  lowest = caught[find_lowest(caught.map(point => point.place))]
  (:rope(lowest.back, lowest.back + 1), lowest.place)
}

// The position of the lowest of some places, or of the first of those that tie.
fn find_lowest(places: [Vector]) -> Size {
  bottom = places.map(place => place.y).max() else panic("the boat has met nothing")
  places.find_where(place => place.y >= bottom - tie_height) else panic("nothing is lowest")
}

// Whether the boat would meet the body of a runner whose waist is here.
fn is_touching(boat: Boat, waist: Vector) -> Bool {
  feet = waist + Vector(0, leg_length)
  boat.parts().any(part => part.covers(feet, margin: half_shoulder))
}

// A place on the stretch of rope that's in front of the runner `back`.
data RopePoint { back: Runner, place: Vector }

// Where each part of the boat would meet the rope, from a runner as far as halfway to each
// neighbor.
fn caught_beside(boat: Boat, rope: Rope, runner: Runner) -> List<RopePoint> {
  parts = boat.parts()
  waist = rope.waist(runner)
  [runner - 1, runner + 1].filter_map(place => Runner.of(place)).flat_map(neighbor => {
    halfway = waist.toward(rope.waist(neighbor), 0.5)
    parts
      .filter_map(part => part.catches(waist, halfway))
      .map(place => RopePoint { back: min(runner, neighbor), place })
  })
}
