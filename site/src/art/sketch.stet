// A drawing, as layers of brush marks. Most are written in a shorthand, in which each mark is a
// word, a width and some points, and ends at a semicolon or the end of its line:
//
//   ring 3 0,-60 14,15; ink 2 4,-54 9,-52 12,-55
import ../rules/vector { Vector }
import ./brush

// These are classes in style.css.
pub type Paint = ink | wash | paper | red | gap

pub type Mark =
  // Strokes through the points.
  | ink
  | wash
  | white
  | dry
  | mist
  // Areas inside the points. A shape is white, and the others are black and gray. All are outlined
  // in ink, unless the width is 0.
  | shape
  | blot
  | tint
  // A white oval and a black one, from a center and two radii.
  | ring
  | dot
  // An area that's left unpainted, but is part of the drawing when it's pressed.
  | gap

pub data Layer { paint: Paint, path: Text, is_strokes: Bool }
pub data Sketch { layers: List<Layer> = [] }

pub fn Sketch.new(shorthand: Str) -> Sketch {
  var sketch = Sketch {}
  for line in shorthand.replace(";", "\n").lines() {
    words = line.split(' ').list().filter(word => not word.is_empty())
    if words.is_empty() { continue }
    mark = Mark.from_name(words[0]) else panic("a sketch has an unknown mark")
    sketch.add(mark, number(words[1]), words[2..].map(point))
  }

  sketch
}

pub fn point(text: Str) -> Vector {
  (x, some(y)) = text.cut(',') else panic("a sketch's point has no comma")
  Vector(number(x), number(y))
}

fn number(text: Str) -> F64 { text.to_float() else panic("a sketch has a bad number") }

pub fn Sketch.add(edit self, mark: Mark, width: F64, points: [Vector]) {
  match mark {
    :ink => @add_strokes(:ink, brush.stroke(points, width))
    :wash => @add_strokes(:wash, brush.stroke(points, width))
    :white => @add_strokes(:paper, brush.stroke(points, width))
    :dry => @add_strokes(:ink, brush.dry_stroke(points, width))
    :mist => @add_strokes(:wash, brush.dry_stroke(points, width))
    :shape => @add_area(:paper, width, points)
    :blot => @add_area(:ink, width, points)
    :tint => @add_area(:wash, width, points)
    :ring => @add_area(:paper, width, brush.oval(points[0], points[1]))
    :dot => @add_area(:ink, width, brush.oval(points[0], points[1]))
    :gap => @add_area(:gap, width, points)
  }
}

fn Sketch.add_area(edit self, paint: Paint, outline: F64, points: [Vector]) {
  @layers.push(Layer { paint, path: brush.patch(points), is_strokes: false })
  if outline > 0.0 {
    @add_strokes(:ink, brush.stroke(brush.closed(points), outline))
  }
}

// Strokes all wind the same way, so a run of them can share one path and not cancel each other.
fn Sketch.add_strokes(edit self, paint: Paint, take path: Text) {
  if edit @layers.last() is some(top) and top.is_strokes and top.paint == paint {
    top.path.add(path)
  } else {
    @layers.push(Layer { paint, path, is_strokes: true })
  }
}
