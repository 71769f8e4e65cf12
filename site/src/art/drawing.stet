// Puts sketches on the page.
import ../rules/vector { Vector }
import ./sketch { Sketch }

pub view Drawing(sketch: Sketch, ...g) {
  <g ...>
    for i, layer in sketch.layers key i { <path class={layer.paint.name} d={layer.path}/> }
  </g>
}

// An SVG transform that puts a drawing's origin at a point.
pub fn placed(at: Vector, degrees: F64 = 0.0, scale: F64 = 1.0) -> Text {
  "translate({at.x.to_fixed(1)} {at.y.to_fixed(1)}) rotate({degrees.to_fixed(1)}) scale({scale.to_fixed(3)})"
}
