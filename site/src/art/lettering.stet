// Capitals and race numbers, written with the same brush as everything else.
import ../rules/vector { Vector }
import ./brush { scatter }
import ./sketch { point }

const glyph_height = 10.0
const letter_gap = 2.4
const slant = 0.16

// Each glyph's strokes, on a grid that's 10 high.
table strokes_of(letter: Char) -> Str {
  'A'  => "3.4,0 0,10;3.4,0 6.4,10;0.6,7 6.4,6.4"
  'B'  => "0.4,0 0.4,10;0,0.4 5,1.4 4.4,4 1.4,4.8 1.4,4.8 5.8,6.4 4.6,9.2 0,10"
  'C'  => "6,1 3.4,0.2 0.4,3.4 0.6,8 3.4,10 6.4,8.6"
  'D'  => "0.6,0 0.6,10;0,0.2 4.6,1.4 6.2,5 4.4,8.8 0,10"
  'E'  => "0.4,0 0.4,10;0,0.4 5.6,0;0.4,5 4.6,4.7;0,9.8 5.8,9.6"
  'F'  => "0.4,0 0.4,10.4;0,0.4 5.6,0;0.4,5.2 4.6,4.8"
  'G'  => "6,1 3.4,0.2 0.4,3.4 0.6,8 3.4,10 6,8.4;3,5.8 6.2,5.6 6.2,5.6 6.2,10.8"
  'H'  => "0.3,0 0.3,10.3;5.7,0 5.7,10.3;0,5.4 6.4,4.8"
  'I'  => "0.5,0 0.5,10.3"
  'J'  => "4.6,0 4.6,7 2.4,10 0,8.2"
  'K'  => "0.4,0 0.4,10.3;5.6,0 0.6,5.6;1.6,4.4 6.2,10.2"
  'L'  => "0.4,0 0.4,10;0,9.8 5.4,9.6"
  'M'  => "0.8,0 0,10.3;0.8,0 4,7.6;7.2,0 4,7.6;7.2,0 8,10.3"
  'N'  => "0.3,0 0.3,10.3;0.3,0 6,10;6,-0.3 6,10.2"
  'O'  => "4,0.2 1,1.8 0.2,6.4 3,9.9 6.2,7.6 6.4,2.6 3,0"
  'P'  => "0.5,0 0.5,10.4;0,0.4 4.4,0.6 5.8,3 4,5.6 0.4,6.2"
  'Q'  => "4,0.2 1,1.8 0.2,6.4 3,9.9 6.2,7.6 6.4,2.6 3,0;3.6,7 7,11"
  'R'  => "0.5,0 0.5,10.3;0,0.4 4.4,0.6 5.6,2.8 3.8,5 0.6,5.6;2,5.4 6.4,10.2"
  'S'  => "5.4,0.8 2.6,0.2 0.5,2.6 3,5 5.4,7.4 3.2,9.9 0,9"
  'T'  => "0,0.5 7,0;3.3,0.3 3.3,10.3"
  'U'  => "0.3,0 0.4,7 3,9.9 5.8,7;5.9,0 5.9,10.2"
  'V'  => "0,0 3.2,10;6.6,0 3.2,10.3"
  'W'  => "0,0 2,10;4.4,2.6 2,10;4.4,2.6 6.6,10;9,0 6.6,10"
  'X'  => "0,0 6.2,10.2;6.2,0 0,10.2"
  'Y'  => "0,0 3.2,5.6;6.2,0 3.4,5.4 2,10.4"
  'Z'  => "0,0.4 6,0.1;5.8,0.2 0,9.8;0,9.7 6.4,9.6"
  '1'  => "0,2.4 2.4,0;2.4,0 2.4,10.4"
  '2'  => "0.3,2.2 3,0.1 5.4,2.4 3.4,6.2 0,9.8;0,9.7 6.4,9.6"
  '3'  => "0.4,1 3.6,0.2 5,2.4 2,4.8;2,4.7 5.6,6.6 4,9.6 0,9.2"
  '4'  => "3.4,0 0,7;0,6.9 7,6.7;4.8,1 4.8,10.6"
  '5'  => "1,0.3 6,0;1,0.3 0.6,4.6;0.6,4.4 4,4.2 5.6,7 3.4,9.8 0,9.2"
  '6'  => "4.8,0 1.4,2.8 0.3,7 2.8,10;2.8,9.9 5.6,7.6 4,4.8 0.6,6.2"
  '7'  => "0,0.4 6,0.1;5.8,0.2 2,10.4"
  '!'  => "0.8,-0.4 0.6,7;0.5,9 0.6,10.6"
  else => panic("the brush has no such letter")
}

// Path data for a line of capitals, centered on the origin. `boldness` is the brush's width as a
// share of the height.
pub fn written(words: Str, height: F64, boldness: F64 = 0.16) -> Text {
  var strokes = List<List<Vector>>(), pen = Vector {}
  for letter in words.chars {
    pen.y = 0.35 * scatter(pen.x)
    for line in glyph_of(letter) { strokes.push(line.map(corner => corner + pen)) }

    pen.x += advance(letter)
  }

  middle = Vector(pen.x - letter_gap, glyph_height) / 2.0
  strokes
    .map(line => line.map(corner => slanted(corner - middle) * (height / glyph_height)))
    .map(line => brush.stroke(line, height * boldness))
    .join("")
}

pub fn width_of(words: Str, height: F64) -> F64 {
  var width = -letter_gap
  for letter in words.chars { width += advance(letter) }

  width * height / glyph_height
}

fn advance(letter: Char) -> F64 {
  (glyph_of(letter).flat_map(line => line.map(corner => corner.x)).max() else 2.0) + letter_gap
}

fn glyph_of(letter: Char) -> List<List<Vector>> {
  if letter == ' ' { return [] }
  strokes_of(letter).split(';').list().map(line => line.split(' ').list().map(point))
}

fn slanted(corner: Vector) -> Vector { Vector(corner.x - corner.y * slant, corner.y) }

// An H is three strokes, an I is one, and a space is none.
expect written("H I", 20).split('M').list().size == 1 + 4
expect width_of("THE QUICK BROWN FOX JUMPS OVER THE LAZY DOG! 1234567", 10) > 0.0
