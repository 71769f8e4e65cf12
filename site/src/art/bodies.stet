// The runners themselves. Each is drawn facing right, with the origin at the waist.
import math { tau }

import ../rules/vector { Vector }
import ../rules/wardrobe { team_size }
import ./lettering
import ./sketch { Layer, Sketch }

const face = "ink 6 3,-40 4,-50; ring 3 5,-62 15,16; shape 0 17,-66 27,-59 18,-55; ink 2.6 18,-67 27,-59 19,-56; dot 0 12,-65 1.9,2.6;"

const hairdos = [
  // Ada has a ponytail.
  "ink 11 17,-75 2,-77 -8,-68 -8,-55; dry 12 -6,-74 -20,-80 -32,-70 -46,-72; ink 7 -6,-74 -20,-79 -36,-69",
  // Bert has a moustache, and little else.
  "ink 8 21,-54 12,-53 3,-48; ink 7 -7,-68 -9,-60 -5,-53; ink 3 7,-71 16,-70; ink 1.6 2,-78 0,-87; ink 1.6 7,-78 9,-86",
  // Cleo has curls.
  "dot 0 11,-80 9,7; dot 0 -1,-81 10,9; dot 0 -11,-72 10,10; dot 0 -11,-59 8,8; white 1.4 -4,-84 1,-83 0,-79; white 1.4 -15,-73 -10,-75 -9,-70; ring 1.6 -1,-52 3,4",
  // Dev has a cap.
  "blot 2 -11,-67 -7,-80 7,-83 19,-72 19,-72; ink 5 12,-72 24,-73 36,-70; ink 5 -8,-67 -6,-56",
  // Edie has a bun and glasses.
  "ring 3 -9,-83 8,8; tint 2 17,-74 4,-80 -9,-72 -9,-56 -9,-56 -1,-68; ring 2 13,-64 6,6; dot 0 14,-64 1.7,2; ink 1.6 7,-65 -3,-64",
  // Finn has hair that stands on end.
  "ink 6 -6,-72 -17,-87; ink 6 -1,-75 -7,-94; ink 6 5,-76 4,-96; ink 6 11,-75 15,-92; ink 5 -10,-68 4,-73 21,-72; ink 3 -10,-68 -20,-66 -28,-59",
  // Gus has a beard.
  "blot 2 -7,-62 1,-56 12,-53 21,-54 21,-54 19,-41 9,-36 -3,-45; ink 8 16,-77 2,-79 -8,-71 -9,-60; ink 3.4 7,-70 17,-70",
]

pub const heads = hairdos.map(hairdo => Sketch(face + hairdo))
pub const smile = Sketch("ink 2 8,-55 12,-52 16,-52")
pub const gasp = Sketch("dot 0 13,-52 2.8,3.6")

pub const vest = Sketch("""
  blot 2 -13,-2 13,-2 13,-2 17,14 17,14 -15,15 -15,15
  shape 0 -9,-45 14,-44 17,-24 13,0 13,0 -13,0 -13,0 -15,-24
  ink 5 -4,-47 -14,-36 -15,-18 -12,2; ink 3.6 10,-46 17,-32 16,-14 13,2
  """)

pub const bibs = List.filled_by(team_size, runner => {
  var bib = Sketch("shape 1.6 -12,-13 12,-14 12,-14 12,13 12,13 -12,13 -12,13")
  number = lettering.written("{runner + 1}", 19, boldness: 0.22)
  bib.layers.push(Layer { paint: :red, path: number, is_strokes: true })
  bib
})

// Running is a flip book.
const stride_frames = 14
const ticks_per_frame = 5

pub fn frame_of(stride: Int) -> Int { (stride / ticks_per_frame).floor_mod(stride_frames) }

fn phase_of(frame: Int) -> F64 { tau * F64(frame) / F64(stride_frames) }

pub const legs = List.filled_by(stride_frames, frame => {
  var sketch = Sketch {}
  add_leg(edit sketch, phase_of(frame))
  add_leg(edit sketch, phase_of(frame) + tau / 2.0)
  sketch
})

pub const back_arms =
  List.filled_by(stride_frames, frame => arm(Vector(-10, -39), -0.9 + 0.5 * phase_of(frame).sin()))

pub const front_arms =
  List.filled_by(stride_frames, frame => arm(Vector(12, -39), 0.6 - 0.5 * phase_of(frame).sin()))

fn add_leg(edit sketch: Sketch, phase: F64) {
  thigh = 0.2 + 0.85 * phase.sin()
  shin = thigh - 0.95 - 0.8 * (phase + 0.5).cos()
  hip = Vector(0, 6)
  knee = hip + limb(thigh, 26)
  ankle = knee + limb(shin, 25)
  sketch.add(:ink, 10, [hip, knee + limb(thigh, 4)])
  sketch.add(:ink, 6.5, [knee, ankle + limb(shin, 2)])
  sketch.add(:ink, 8.5, [ankle - limb(shin + 1.4, 2), ankle + limb(shin + 1.4, 16)])
}

fn arm(shoulder: Vector, swing: F64) -> Sketch {
  elbow = shoulder + limb(swing, 20)
  hand = elbow + limb(swing + 1.5, 17)
  var sketch = Sketch {}
  sketch.add(:ink, 6, [shoulder, elbow, elbow, hand])
  sketch.add(:dot, 0, [hand, Vector(4, 4)])
  sketch
}

// An angle of 0 hangs straight down, and a larger one swings forward.
fn limb(angle: F64, length: F64) -> Vector { Vector(angle.sin(), angle.cos()) * length }

// A dunked runner is black to the chin, and sheds drops.
pub const coat_of_ink = Sketch("""
  blot 3 -16,-46 -4,-50 6,-45 18,-48 25,-26 22,4 24,20 17,30 13,18 4,20 -2,36 -7,19 -15,26 -21,14 -22,-24
  white 2 -16,-38 -17,-22 -15,-8; dot 0 0,-56 2.4,3.4; dot 0 6,-70 1.6,2.2
  """)

pub const drip = Sketch("blot 0 0,-9 0,-9 3.6,1 0,5 -3.6,1")
