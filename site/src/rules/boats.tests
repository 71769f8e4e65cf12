const stack = funnel(150, 60, -400)

fn caught_at(from: Vector, to: Vector) -> Text {
  place = stack.catches(from, to) else return "clear"
  "{place.x.to_fixed(1)} {place.y.to_fixed(1)}"
}

test "a part catches a stretch of rope at the lowest place where they meet" {
  (from, to, wanted) = each(
    // It cuts a corner, or just misses it.
    (Vector(100, -379), Vector(160, -439), "120.0 -399.0"),
    (Vector(200, -379), Vector(140, -439), "180.0 -399.0"),
    (Vector(100, -381), Vector(160, -441), "clear"),
    // It goes in at one side and out at the other, or lies along the top.
    (Vector(100, -390), Vector(200, -380), "180.0 -382.0"),
    (Vector(100, -400), Vector(200, -400), "clear"),
    // It hangs straight down, into the part or beside it.
    (Vector(150, -450), Vector(150, -390), "150.0 -390.0"),
    (Vector(119, -450), Vector(119, -390), "clear"),
    // It points at the part but stops short, or has no length.
    (Vector(60, -300), Vector(119, -310), "clear"),
    (Vector(150, -390), Vector(150, -390), "150.0 -390.0"),
  )

  expect caught_at(from, to) == wanted and caught_at(to, from) == wanted
}

type Offset = Int where -60 <= it <= 60

test "no point of a stretch is in a part, lower than where it's caught" (
  ends: [(Offset, Offset); 2],
) {
  [from, to] = ends.map(((x, y)) => Vector(150.0 + F64(x), -400.0 + F64(y))) else panic("two ends")
  caught = stack.catches(from, to)
  for i in 0..=1000 {
    point = from + (to - from) * (F64(i) / 1000.0)
    if 120.001 < point.x < 179.999 and point.y > -399.99 {
      expect caught is some(place) and place.y >= point.y - 0.001
    }
  }

  if caught is some(place) {
    expect 120.0 < place.x < 180.0 and place.y > -400.0
    expect ((place - from).length() + (to - place).length()).is_near((to - from).length(), 1e-9)
  }
}
