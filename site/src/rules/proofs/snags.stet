// Lemmas that take a point of a stretch to the same point of its nearer half.
part of snags

proof fn halves(from: F64, to: F64, share: F64) {
  require from.abs() <= 10001.0, to.abs() <= 10001.0, 0.0 <= share <= 0.5

  spec halfway = from + (to - from) * 0.5
  claim halfway.abs() <= 20000.0
  claim ((from + (to - from) * share) - (from + (halfway - from) * (2.0 * share))).abs() <= 1e-6
}

proof fn stays_inside(part: Part, point: Vector, near: Vector) {
  require boats.is_boat_sized(part), is_well_inside(part, point, 0.01)
  require point.x.abs() <= 40000.0, point.y.abs() <= 40000.0
  require near.x.abs() <= 50000.0, near.y.abs() <= 50000.0
  require (point.x - near.x).abs() <= 1e-6, (point.y - near.y).abs() <= 1e-6

  claim is_well_inside(part, near, 0.007)

  prove point.x - part.x < part.width / 2.0 - 0.01
  prove point.x - part.x > -(part.width / 2.0 - 0.01)
}
