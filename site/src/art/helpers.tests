import ../rules/vector { Vector }
import ../rules/wardrobe { Piece }
import ./costumes
import ./sketch { Sketch, point }

// Every drawing of a piece, whatever it's doing.
pub table sketches_of(piece: Piece) -> List<Sketch> {
  :balloons => [costumes.balloons]
  :umbrella => [costumes.umbrella, costumes.flipped_umbrella]
  :tuba     => [costumes.tuba]
  :magnet   => [costumes.magnet]
  :pepper   => [costumes.pepper]
  :cape     => [costumes.cape, costumes.full_cape, costumes.cape_clasp]
  :hedgehog => [costumes.spines, costumes.hedgehog_belly, costumes.snout]
  :armor    => [costumes.breastplate, costumes.helmet]
  :chicken  => [costumes.chicken_body, costumes.chicken_hood, costumes.wing]
}

// The corners of each brush mark in a path.
pub fn outlines_of(path: Str) -> List<List<Vector>> {
  marks = path.replace("M", "").split('Z').list().filter(mark => not mark.is_empty())
  marks.map(mark => mark.split(' ').list().map(point))
}

// Whether an outline winds round a place, which is when SVG paints it.
pub fn encloses(outline: [Vector], place: Vector) -> Bool {
  var turns = 0
  for i, from in outline {
    to = outline[(i + 1) % outline.size]
    if (from.y <= place.y) == (to.y <= place.y) { continue }
    if from.toward(to, (place.y - from.y) / (to.y - from.y)).x > place.x {
      turns += if to.y > from.y { 1 } else { -1 }
    }
  }

  turns != 0
}
