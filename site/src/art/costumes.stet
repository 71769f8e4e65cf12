// The wardrobe's drawings, each in its place on a runner whose waist is at the origin.
import ../rules/vector { Vector }
import ./brush { scatter }
import ./sketch { Sketch }

// Props are held here, by this arm.
pub const hand = Vector(30, -44)
pub const holding_arm = Sketch("ink 6 12,-38 26,-27 26,-27 31,-44; dot 0 30,-44 4.5,4.5")

// The bunch is drawn around its own middle, since it blows about.
pub const balloons = Sketch("""
  gap 0 0,-4 0,-4 15,28 15,28 0,52 0,52 -16,27 -16,27
  dot 2 1,-20 19,22; white 3.4 -9,-22 -6,-31 1,-35
  ring 3.4 -21,4 19,22; wash 9 -12,-8 -9,6 -19,20; ink 2 -32,2 -29,-7 -23,-11; ink 6 -14,29 -17,24
  ring 3.4 20,6 19,22; wash 9 29,-6 32,8 22,22; ink 2 9,4 12,-5 18,-9; ink 6 13,31 16,26
  ink 1.5 -15,27 0,52; ink 1.5 14,29 0,52; ink 1.5 0,10 0,52
  """)

const umbrella_shaft = "ink 3.2 28,-38 25,-90 22,-128; ink 3.4 28,-42 29,-32 35,-30 38,-36;"

pub const umbrella = Sketch(
  umbrella_shaft + """
    blot 2.5 -30,-108 -30,-108 -12,-135 22,-144 55,-130 72,-102 72,-102 59,-109 47,-102 47,-102 34,-111 21,-103 21,-103 8,-113 -5,-105 -5,-105 -17,-113
    white 2.4 21,-141 3,-129 -5,-108; white 2.4 22,-141 22,-124 21,-107; white 2.4 23,-141 40,-126 47,-105
    ink 3.4 22,-142 22,-155
    """
)

pub const flipped_umbrella = Sketch(
  umbrella_shaft + """
    blot 2.5 23,-112 23,-112 -4,-128 -20,-166 -20,-166 -6,-156 4,-172 4,-172 14,-157 26,-174 26,-174 34,-156 48,-169 48,-169 52,-153 68,-160 68,-160 49,-126
    white 2.4 22,-118 8,-140 4,-166; white 2.4 23,-118 26,-168; white 2.4 24,-118 41,-140 47,-164
    ink 2 -18,-162 -25,-176; ink 2 66,-158 76,-168
    """
)

pub const tuba = Sketch("""
  ring 4.5 33,-20 18,21; ring 3 33,-20 9,12; wash 6 44,-30 46,-16 36,-4
  shape 3.6 30,-34 30,-34 38,-66 28,-100 28,-100 72,-68 72,-68 54,-54 50,-22 50,-22
  wash 9 48,-28 50,-54 64,-70
  shape 4 26,-103 42,-105 65,-88 75,-67 58,-69 36,-86; blot 0 38,-97 54,-91 66,-75 50,-81
  ink 3.4 17,-53 26,-48 27,-36; ink 3 28,-10 28,-28; ink 3 33,-10 33,-29; ink 3 38,-10 38,-28
  """)

pub const magnet = Sketch("""
  blot 2 58,-84 58,-84 36,-82 26,-64 36,-45 58,-43 58,-43 58,-55 58,-55 43,-56 39,-64 43,-71 58,-72 58,-72
  shape 2.4 57,-84 69,-84 69,-84 69,-72 69,-72 57,-72 57,-72
  shape 2.4 57,-55 69,-55 69,-55 69,-43 69,-43 57,-43 57,-43
  white 2 32,-62 35,-74 46,-79
  """)

pub const pepper = Sketch("""
  shape 3.2 34,-82 52,-80 52,-80 56,-42 56,-42 26,-44 26,-44
  blot 2 32,-82 32,-82 36,-95 45,-98 53,-93 55,-80 55,-80
  white 2.6 39,-90 40,-87; white 2.6 45,-93 45,-90; white 2.6 49,-88 50,-85
  ink 3.2 38,-73 37,-51; ink 3 36,-73 47,-71 47,-63 37,-60
  dot 0 42,-106 1.5,1.5; dot 0 51,-109 1.3,1.3; dot 0 57,-101 1.4,1.4
  """)

pub const cape = Sketch("""
  gap 0 -40,-34 -40,-34 -78,-24 -78,-24 -76,-13 -76,-13 -60,-12 -60,-12 -60,13 -60,13 -54,19 -54,19 -38,15 -38,15
  blot 2 2,-49 2,-49 -20,-50 -42,-36 -66,-32 -66,-32 -56,-18 -62,-2 -62,-2 -44,0 -36,18 -36,18 -18,-8
  dry 16 -10,-44 -40,-26 -80,-18; dry 14 -10,-36 -30,-8 -58,18
  white 2.2 -14,-42 -34,-29 -56,-24; white 2.2 -17,-33 -30,-14 -46,-4
  """)

pub const full_cape = Sketch("""
  gap 0 -62,-92 -62,-92 -52,-141 -5,-164 36,-161 36,-161 30,-140 30,-140 -30,-130
  blot 3 -4,-44 -4,-44 -42,-62 -58,-102 -32,-142 18,-150 62,-128 78,-96 78,-96 56,-106 38,-96 38,-96 18,-108 -4,-98 -22,-86 -20,-64
  white 3 -22,-60 -44,-94 -26,-130; white 2.6 -24,-98 -8,-124 18,-140; white 2.6 22,-116 42,-126 62,-114
  dry 12 -60,-90 -48,-138 -4,-160 44,-154
  """)

pub const cape_clasp =
  Sketch("ink 6 -9,-47 3,-42 14,-46; ink 3.4 3,-42 -2,-35; ink 3.4 3,-42 9,-35")

// The spines are drawn around their own middle, so that they can stand on end.
pub const spines = spines_sketch()

fn spines_sketch() -> Sketch {
  var sketch =
    Sketch("gap 0 3,52 3,52 -26,47 -45,16 -44,-22 -22,-50 4,-56 22,-46 22,-46; dot 0 -2,0 27,40")
  for i in 0..34 {
    angle = 1.5 + 3.75 * F64(i) / 33.0
    outward = Vector(angle.cos(), 1.25 * angle.sin())
    sketch.add(:ink, 6, [outward * 22.0, outward * (47.0 + 7.0 * scatter(F64(i)))])
    if i % 3 == 1 { sketch.add(:white, 2, [outward * 17.0, outward * 33.0]) }
  }

  sketch
}

pub const hedgehog_belly = Sketch("ring 3.4 2,-18 21,27; wash 7 17,-32 19,-16 10,2")
pub const snout = Sketch("""
  ink 9 18,-75 3,-79 -9,-70 -10,-52; ring 2.4 -4,-79 5,6
  shape 0 15,-68 36,-60 16,-54; ink 2.6 17,-70 25,-64 36,-61; ink 2.4 18,-54 27,-56 36,-59; dot 0 37,-61 4.4,4
  """)

pub const breastplate = Sketch("""
  shape 3 -16,-2 17,-2 17,-2 24,20 24,20 -22,20 -22,20; ink 2.4 -19,9 21,9; wash 10 -12,0 -15,20
  shape 4.4 -15,-47 16,-47 23,-26 16,0 16,0 -16,0 -16,0 -20,-26; wash 11 -12,-46 -14,-24 -10,0
  ring 3.2 -16,-41 11,9; ring 3.2 18,-41 9,8; dot 0 -16,-41 2,2; dot 0 18,-41 1.7,1.7
  """)

pub const helmet = Sketch("""
  gap 0 9,-84 9,-84 0,-106 -24,-112 -42,-95 -42,-95 -24,-95 -8,-98 -2,-84
  dry 14 4,-84 -4,-102 -24,-104 -42,-88; ink 8 4,-84 -5,-101 -28,-99
  shape 4 -13,-46 -13,-46 -14,-72 4,-85 20,-76 22,-46 22,-46; wash 10 -4,-80 -8,-66 -7,-46
  shape 3 1,-72 20,-73 20,-73 33,-60 33,-60 20,-50 20,-50 1,-56; ink 4.6 7,-66 25,-66
  ink 1.8 13,-60 13,-54; ink 1.8 18,-60 18,-53; ink 1.8 23,-60 23,-55; dot 0 -1,-64 2.6,2.6
  """)

pub const chicken_body = Sketch("""
  gap 0 -24,-12 -24,-12 -47,-44 -47,-44 -57,-29 -57,-29 -56,-8 -56,-8 -44,-2 -24,-4 -24,-4
  ink 9 -22,-14 -42,-28 -50,-54; ink 8 -22,-10 -48,-16 -62,-34; ink 7 -22,-6 -46,-2 -62,-12
  shape 4 -6,-48 14,-46 27,-22 18,8 -6,14 -28,-2 -36,-30 -36,-30 -18,-30
  wash 9 -28,-10 -12,6 14,6; ink 1.8 -22,-14 -19,-8 -15,-13; ink 1.8 -6,4 -2,9 2,4
  """)

pub const chicken_hood = Sketch("""
  gap 0 -6,-88 -6,-88 14,-89 14,-89 14,-78 14,-78 -6,-78 -6,-78
  dot 0 -6,-84 5,8; dot 0 4,-89 5.4,10; dot 0 14,-85 5,8
  shape 3 21,-72 21,-72 8,-82 -9,-77 -14,-58 -8,-44 -8,-44 -1,-56 4,-70
  tint 2.6 16,-78 16,-78 36,-72 36,-72 18,-68 18,-68; dot 0 7,-76 1.8,1.8; dot 0 14,-43 3.4,5.4
  """)

// A wing is drawn from its shoulder, and sticks straight out behind.
pub const wing = Sketch("""
  shape 3 2,-4 -22,-12 -52,-8 -52,-8 -38,0 -47,6 -47,6 -31,8 -35,15 -35,15 -12,13 2,6
  ink 1.8 -38,0 -16,-2; ink 1.8 -31,8 -12,5
  """)
