fn corners(layer: Layer) -> List<Vector> {
  layer.path.replace("ZM", " ").replace("M", "").replace("Z", "").split(' ').list().map(point)
}

test "a stroke follows its points, and thins as the brush lifts" {
  outline = corners(Sketch("ink 10 0,50 100,50").layers[0])
  expect outline.all(corner => -4.0 <= corner.x <= 100.0 and (corner.y - 50.0).abs() < 8.0)
  expect outline.any(corner => corner.y > 54.0)
  expect outline.count(corner => corner.x == 100.0 and (corner.y - 50.0).abs() < 2.0) == 2
}

test "marks are painted in order, and strokes in a row share a layer" {
  sketch = Sketch("ring 2 0,0 9,9; ink 1 0,0 5,5\n  dry 9 0,0 40,0; white 2 0,0 9,0")
  expect sketch.layers.map(layer => layer.paint) == [:paper, :ink, :paper]
}

test "a point that's given twice is a sharp corner" {
  square = corners(Sketch("blot 0 0,0 40,0 40,0 40,40 40,40 0,40 0,40").layers[0])
  expect square.all(
    corner => corner.x == 0.0 or corner.x == 40.0 or corner.y == 0.0 or corner.y == 40.0
  )
}
