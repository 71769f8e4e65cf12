test "knots that the rope can reach are tied where they're wanted" {
  points = List.filled_by(team_size, i => Vector(F64(i) * 100.0, F64(i % 2) * 30.5))
  expect Rope(points).waists() == points
}

test "a runner who's flung away stops at the end of the rope" {
  var points = List.filled(team_size, Vector {})
  points[6] = Vector(0, -5000)
  expect -112.0 <= Rope(points).waist(6).y <= -110.0
}

test "no number can part the rope" {
  far = each(F64.nan(), F64.infinity(), -1e300)
  var points = List.filled(team_size, Vector {})
  points[0] = Vector(far, far)
  points[3] = Vector(-far, far)
  rope = Rope(points)
  for i in 1..team_size { expect (rope.waist(i) - rope.waist(i - 1)).length() <= 112.0 }
}
