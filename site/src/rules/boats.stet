// The boats, seen head on. The same parts are drawn and are tested for snags.
import ./team { beat_ticks, first_beat }
import ./ticks { share_of, ticks_per_second }
import ./vector { Vector }

part proofs/boats

// A boat is under the rope late in a beat, when capes are full and chickens are aloft.
pub const arrival = first_beat + 6 * beat_ticks + 215
pub const passing_ticks = 70
pub const steam_starts = arrival - 4 * ticks_per_second

// A part doesn't cover its own sides, so the rope is tried this far inside them.
const hairsbreadth = 0.0001

pub table Boat | title: Str    | description: Str                           | beam: F64 {
  puffin       | "Puffin"      | "a stout little tug"                       | 360.0
  duchess      | "Duchess"     | "a paddle steamer with a very tall funnel" | 300.0
  belle        | "Two Sisters" | "a riverboat with a stack on each side"    | 470.0
  mudlark      | "Mudlark"     | "a lopsided dredger"                       | 480.0
  colossus     | "Colossus"    | "an ocean liner that has lost its way"     | 520.0
}

pub type PartKind = cabin | funnel

// `x` is the middle of the part, and `top` is its height when the boat is at the bridge.
pub data Part { kind: PartKind, x: F64, width: F64, top: F64 }

fn funnel(x: F64, width: F64, top: F64) -> Part { Part { kind: :funnel, x, width, top } }
fn cabin(x: F64, width: F64, top: F64) -> Part { Part { kind: :cabin, x, width, top } }

// These go from the stern to the bow.
pub fn Boat.parts(self) -> List<Part> {
  claim every part in result { is_boat_sized(part) }

  match self {
    :puffin => [funnel(0, 100, -355), cabin(0, 190, -120)]
    :duchess => [funnel(0, 84, -445), cabin(0, 150, -170), cabin(0, 230, -85)]
    :belle => [
      funnel(-150, 62, -400), funnel(150, 62, -400), cabin(0, 130, -200), cabin(0, 400, -105),
    ]
    :mudlark => [funnel(-130, 90, -385), cabin(120, 150, -190), cabin(-30, 360, -85)]
    :colossus => [
      funnel(-160, 92, -410), funnel(160, 92, -410), funnel(0, 104, -480), cabin(0, 430, -190),
      cabin(0, 470, -100),
    ]
  }
}

pub fn Part.covers(self, point: Vector, margin: F64 = 0.0) -> Bool {
  (point.x - @x).abs() < @width / 2.0 + margin and point.y > @top
}

// The lowest place where a part meets a straight stretch of rope, if it does.
pub fn Part.catches(self, from: Vector, to: Vector) -> Vector? {
  claim if result is some(place) { is_well_inside(self, place, 0.0) }

  (lower, upper) = if from.y >= to.y { (from, to) } else { (to, from) }
  reach = @width / 2.0 - hairsbreadth
  (left, right) = (@x - reach, @x + reach)
  if max(from.x, to.x) < left or min(from.x, to.x) > right { return none }

  // Of the rope that's between the part's sides, the lowest is what's nearest to its lower end.
  x = lower.x.clamp(left, right)
  place = if x == lower.x {
    lower
  } else {
    lower.toward(upper, (x - lower.x) / (upper.x - lower.x))
  }

  if @covers(place) { place } else { none }
}

// How large a boat looks as it comes down the river, which is 1 at the bridge.
pub fn apparent_size(tick: Int) -> F64 {
  progress = share_of(tick, arrival)
  0.13 + 0.87 * progress * progress
}

// Whether a point is in the plume over one of the boat's funnels, as they look at this tick.
pub fn Boat.is_in_plume(self, point: Vector, tick: Int) -> Bool {
  @parts().any(part => {
    part.kind == :funnel
      and (point.x - part.x * apparent_size(tick)).abs() < part.plume_width() / 2.0
  })
}

pub fn Part.plume_width(self) -> F64 { @width + 150.0 }

pub fn is_steam_up(tick: Int) -> Bool { steam_starts <= tick <= arrival + passing_ticks }

// The bounds within which rounding is too small to matter.
pub spec fn is_boat_sized(part: Part) -> Bool {
  part.x.abs() <= 1000.0 and 1.0 <= part.width <= 1000.0 and part.top.abs() <= 1000.0
}

pub spec fn is_in_world(point: Vector) -> Bool {
  point.x.abs() <= 20000.0 and point.y.abs() <= 20000.0
}

pub spec fn is_well_inside(part: Part, point: Vector, depth: F64) -> Bool {
  (point.x - part.x).abs() < part.width / 2.0 - depth and point.y > part.top + depth
}

// A stretch is caught if any point of it is in the part, by more than rounding could hide.
pub proof fn catches_any_point(part: Part, from: Vector, to: Vector, share: F64) {
  require is_boat_sized(part), is_in_world(from), is_in_world(to), 0.0 <= share <= 1.0
  require is_well_inside(part, from.toward(to, share), 0.007)

  claim part.catches(from, to) is not none

  if from.y >= to.y {
    catches_rising(part, from, to, share)
  } else {
    catches_rising(part, to, from, 1.0 - share)
  }
}
