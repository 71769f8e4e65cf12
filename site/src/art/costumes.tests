import ../rules/vector { Vector }
import ../rules/wardrobe { Piece }
import ./helpers { encloses, outlines_of, sketches_of }
import ./sketch { Sketch }

// Every piece is drawn within this far of its origin.
const reach = 190

// The whole-numbered places that a drawing covers.
fn covered_by(sketch: Sketch) -> Set<(Int, Int)> {
  var covered = Set<(Int, Int)>()
  for outline in sketch.layers.flat_map(layer => outlines_of(layer.path)) {
    xs = outline.map(corner => corner.x.to_int_clamped(-reach, reach)).sorted()
    ys = outline.map(corner => corner.y.to_int_clamped(-reach, reach)).sorted()
    for x in xs[0]..=xs[xs.size - 1] {
      for y in ys[0]..=ys[ys.size - 1] {
        if encloses(outline, Vector(F64(x), F64(y))) { covered.add((x, y)) }
      }
    }
  }

  covered
}

// The places that a drawing surrounds and doesn't cover, which a flood from outside can't reach.
fn holes_in(sketch: Sketch) -> List<(Int, Int)> {
  var filled = covered_by(sketch), flood: List<(Int, Int)> = [(-reach, -reach)]
  while flood.pop() is some((x, y)) {
    if x.abs() > reach or y.abs() > reach or filled.has((x, y)) { continue }
    filled.add((x, y))
    flood.extend([(x - 1, y), (x + 1, y), (x, y - 1), (x, y + 1)])
  }

  var holes = List<(Int, Int)>()
  for x in -reach..=reach {
    for y in -reach..=reach {
      if not filled.has((x, y)) { holes.push((x, y)) }
    }
  }

  holes
}

test "no piece has a hole inside its outline for a press to fall through" {
  set_time_limit(120s)
  for sketch in sketches_of(each(Piece.all)) { expect holes_in(sketch) == [] }
}
