// Lemmas on points along a straight line, which allow for rounding.
part of boats

// `catches_any_point`, for a stretch that starts at its lower end.
proof fn catches_rising(part: Part, from: Vector, to: Vector, share: F64) {
  require is_boat_sized(part)
  require is_in_world(from), is_in_world(to), 0.0 <= share <= 1.0
  require from.y >= to.y
  require is_well_inside(part, from.toward(to, share), 0.005)

  claim part.catches(from, to) is not none

  reach = part.width / 2.0 - hairsbreadth
  (left, right) = (part.x - reach, part.x + reach)
  point = from.toward(to, share)
  prove left <= right
  prove left + 0.001 <= point.x <= right - 0.001
  is_between(from.x, to.x, share)
  is_between(from.y, to.y, share)
  prove not (max(from.x, to.x) < left or min(from.x, to.x) > right)
  x = from.x.clamp(left, right)
  if x == from.x {
    prove part.covers(from)
  } else {
    entry = (x - from.x) / (to.x - from.x)
    if from.x < left {
      prove x == left
      enters_rightward(from.x, to.x, x, share)
    } else {
      prove x == right
      enters_leftward(from.x, to.x, x, share)
    }

    rises(from.y, to.y, entry, share)
    prove part.covers(from.toward(to, entry))
  }
}

proof fn is_between(from: F64, to: F64, share: F64) {
  require from.abs() <= 20000.0, to.abs() <= 20000.0, 0.0 <= share <= 1.0
  claim if from <= to { from - 1e-6 <= from + (to - from) * share <= to + 1e-6 }
  claim if from >= to { to - 1e-6 <= from + (to - from) * share <= from + 1e-6 }
}

// On a rising line, an earlier point is no higher than a later one.
proof fn rises(from: F64, to: F64, entry: F64, share: F64) {
  require from.abs() <= 20000.0, to.abs() <= 20000.0, 0.0 <= entry <= share <= 1.0, from >= to
  claim from + (to - from) * entry >= from + (to - from) * share - 1e-6
}

// A line that has got past a part's side crossed it earlier, at the share that the code works out.
proof fn enters_rightward(from: F64, to: F64, side: F64, share: F64) {
  require from.abs() <= 20000.0, to.abs() <= 20000.0, side.abs() <= 2000.0, 0.0 <= share <= 1.0
  require from < side, side + 0.001 <= from + (to - from) * share
  claim 0.0 <= (side - from) / (to - from) <= share
  claim (from + (to - from) * ((side - from) / (to - from)) - side).abs() <= 1e-6
}

proof fn enters_leftward(from: F64, to: F64, side: F64, share: F64) {
  require from.abs() <= 20000.0, to.abs() <= 20000.0, side.abs() <= 2000.0, 0.0 <= share <= 1.0
  require from > side, side - 0.001 >= from + (to - from) * share
  claim 0.0 <= (side - from) / (to - from) <= share
  claim (from + (to - from) * ((side - from) / (to - from)) - side).abs() <= 1e-6

  prove to - from <= -0.0005
}
