// A brush. Each mark is the outline of a stroke that lands, swells and lifts off, as SVG path data.
import math { tau }

import ../rules/vector { Vector }

// Curves are drawn as straight pieces of about this length.
const step_length = 5.0
const most_steps = 9

// A number from -1 to 1 that looks random, but is always the same for a seed.
pub fn scatter(seed: F64) -> F64 { ((seed * 12.9898).sin() * 43758.5453).floor_mod(2.0) - 1.0 }

pub fn stroke(points: [Vector], width: F64) -> Text {
  spine = curve_through(points)
  ribbon(spine, width, seed_of(points))
}

// A stroke from a brush that's running out of ink, whose bristles part and give out one by one.
pub fn dry_stroke(points: [Vector], width: F64) -> Text {
  spine = curve_through(points)
  bristles = (width / 3.5).to_int_clamped(3, 16)
  var marks = ""
  for bristle in 0..bristles {
    seed = seed_of(points) + F64(bristle)
    aside = width * ((F64(bristle) + 0.5 + 0.3 * scatter(seed)) / F64(bristles) - 0.5)
    reach = (F64(spine.size) * (0.85 + 0.3 * scatter(seed + 0.3))).to_int_clamped(2, spine.size)
    track = List.filled_by(reach, i => spine[i] + normal_at(spine, i) * aside)
    marks.add(ribbon(track, width / F64(bristles) * (1.3 + 0.6 * scatter(seed + 0.6)), seed))
  }

  marks
}

// The area inside a smooth loop through the points.
pub fn patch(points: [Vector]) -> Text { polygon(curve_through(closed(points))) }

pub fn closed(points: [Vector]) -> List<Vector> { points + points[..1] }

pub fn oval(center: Vector, radii: Vector) -> List<Vector> {
  seed = seed_of([center, radii])
  List.filled_by(9, i => {
    angle = tau * (F64(i) / 9.0 + 0.55 + 0.1 * scatter(seed))
    center
      + Vector(radii.x * angle.cos(), radii.y * angle.sin()) * (1.0 + 0.04 * scatter(seed + F64(i)))
  })
}

fn seed_of(points: [Vector]) -> F64 { points[0].x * 0.37 + points[0].y * 0.71 + points[1].x * 0.13 }

// A Catmull-Rom curve. A point that's given twice makes a corner.
fn curve_through(points: [Vector]) -> List<Vector> {
  last = points.size - 1
  var curve: List<Vector> = [points[0]]
  for i in 0..last {
    (from, to) = (points[i], points[i + 1])
    if from == to { continue }
    leaving = from + (to - points[max(i - 1, 0)]) / 6.0
    arriving = to - (points[min(i + 2, last)] - from) / 6.0
    steps = ((to - from).length() / step_length).to_int_clamped(3, most_steps)
    for step in 1..=steps {
      share = F64(step) / F64(steps)
      middle = leaving.toward(arriving, share)
      early = from.toward(leaving, share).toward(middle, share)
      late = middle.toward(arriving.toward(to, share), share)
      curve.push(early.toward(late, share))
    }
  }

  curve
}

fn ribbon(spine: [Vector], width: F64, seed: F64) -> Text {
  last = spine.size - 1
  edges = List.filled_by(
    spine.size,
    i => normal_at(spine, i) * (width / 2.0 * pressure(F64(i) / F64(last), seed)),
  )
  var outline: List<Vector> = [spine[0] + (spine[0] - spine[1]).with_length(width * 0.3)]
  for i in 0..=last { outline.push(spine[i] + edges[i]) }

  for i in reverse 0..=last { outline.push(spine[i] - edges[i]) }

  polygon(outline)
}

// How hard the brush is pressed, at this share of the way along a stroke.
fn pressure(share: F64, seed: F64) -> F64 {
  landing = min(0.6 + share * 4.0, 1.1)
  lifting = 1.0 - 0.8 * share * share * share
  landing * lifting * (1.0 + 0.22 * (share * 9.0 + seed * 5.0).sin() + 0.07 * scatter(seed + share))
}

fn normal_at(spine: [Vector], i: Int) -> Vector {
  along = (spine[min(i + 1, spine.size - 1)] - spine[max(i - 1, 0)]).with_length(1.0)
  Vector(-along.y, along.x)
}

fn polygon(corners: [Vector]) -> Text {
  "M" + corners.map(corner => "{corner.x.to_fixed(1)},{corner.y.to_fixed(1)}").join(" ") + "Z"
}
