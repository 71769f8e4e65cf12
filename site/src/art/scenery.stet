// The town, the river and the bridge. The right bank is the left one in a mirror.
import ../rules/bridge { Bridge, leaf_length, water_level }
import ../rules/vector { Vector }
import ./brush { scatter }
import ./drawing { Drawing, placed }
import ./sketch { Sketch }

pub const horizon = 78.0

const town = Sketch("""
  mist 26 -520,-610 -430,-622 -300,-612; mist 14 -470,-585 -390,-592 -310,-588
  mist 30 250,-668 380,-680 540,-664; mist 14 330,-640 420,-644 500,-638
  mist 30 -1000,-420 -820,-436 -640,-424; mist 26 660,-480 800,-492 980,-478
  ink 3 402,-586 412,-592 422,-582 422,-582 432,-594 446,-590
  ink 2.5 458,-612 466,-617 473,-609 473,-609 481,-618 491,-615
  tint 0 -400,78 -400,50 -400,50 -330,52 -330,52 -330,62 -330,62 -290,60 -280,44 -268,60 -200,66 -120,78
  tint 0 400,78 400,48 400,48 340,50 340,50 336,60 300,58 300,58 292,38 292,38 284,60 284,60 210,64 110,78
  ink 2.5 -400,79 -240,78 -60,79; ink 2.5 400,79 230,78 50,79
  """)

const leaf = leaf_sketch()

fn leaf_sketch() -> Sketch {
  var sketch = Sketch("""
    shape 0 0,0 400,0 400,0 400,12 400,12 200,22 0,56 0,56
    mist 14 0,30 120,20 300,10
    ink 6 0,58 90,35 220,20 400,13
    dry 13 -6,4 200,3 410,3; ink 9 402,5 300,4 120,4
    ink 4 0,-47 120,-49 250,-48; ink 4 200,-48 300,-48 365,-46 398,-30 413,-6 404,4
    """)

  for bay in 0..13 {
    x = 10.0 + 29.0 * F64(bay)
    depth = 52.0 - 38.0 * (x / leaf_length).sqrt()
    sketch.add(:wash, 4, [Vector(x + scatter(x), -49), Vector(x - scatter(x), 2)])
    sketch.add(:ink, 2.5, [
      Vector(x, 7),
      Vector(x + 14.0, depth),
      Vector(x + 14.0, depth),
      Vector(x + 29.0, 7),
    ])
  }

  sketch
}

const bank = Sketch("""
  tint 0 -1300,0 -1300,-130 -1300,-130 -1040,-130 -1040,-130 -1040,-190 -1040,-190 -940,-190 -940,-190 -940,-110 -940,-110 -860,-110 -860,-110 -840,-200 -800,-226 -760,-200 -740,-110 -740,-110 -680,-110 -680,-110 -680,-160 -680,-160 -630,-196 -630,-196 -580,-160 -580,-160 -580,0 -580,0
  shape 0 -1300,0 -396,0 -396,0 -386,140 -386,140 -1300,140 -1300,140
  shape 0 -552,0 -544,-300 -544,-300 -472,-300 -472,-300 -464,0 -464,0
  mist 26 -531,-296 -535,-150 -537,10
  dry 10 -545,-304 -548,-150 -553,10; ink 6 -472,-304 -469,-150 -463,4
  blot 3 -562,-300 -562,-300 -526,-344 -508,-410 -508,-410 -490,-344 -454,-300 -454,-300
  white 3 -505,-372 -496,-334 -478,-310; ink 2.5 -508,-404 -508,-446
  ink 9 -508,-440 -492,-436 -470,-440
  ink 16 -508,-228 -508,-268; ink 14 -508,-136 -508,-174
  ink 3 -552,-204 -464,-206; ink 3 -554,-104 -460,-106
  blot 0 -526,0 -525,-44 -508,-62 -491,-44 -490,0 -490,0
  mist 50 -392,44 -700,46 -1300,44; mist 36 -388,98 -640,100 -1300,96
  dry 14 -392,4 -800,3 -1400,4; dry 12 -398,0 -394,60 -386,140
  ink 3 -398,44 -470,43 -570,45; ink 3 -394,82 -450,83 -530,81; ink 3 -600,80 -760,82
  ink 3 -446,12 -447,42; ink 3 -520,12 -521,44; ink 3 -484,46 -483,82; ink 3 -436,84 -437,120
  ink 3 -650,42 -850,44; ink 3 -700,46 -701,82; ink 3 -790,12 -790,42
  ring 5 -402,16 17,17; dot 0 -402,16 5,5
  """)

const far_water = ripples()

fn ripples() -> Sketch {
  var sketch = Sketch {}
  for i in 0..46 {
    nearness = F64(i) / 46.0
    start = Vector(420.0 * scatter(F64(i)) - 40.0, horizon + 5.0 + 38.0 * nearness)
    length = 30.0 + 110.0 * nearness
    sketch.add(:ink, 1.0 + 3.5 * nearness, [
      start,
      start + Vector(length / 2.0, -1.5),
      start + Vector(length, 0),
    ])
  }

  sketch
}

const near_water = river_of_ink()

fn river_of_ink() -> Sketch {
  var sketch = Sketch("blot 0 -1400,130 1400,130 1400,130 1400,900 1400,900 -1400,900 -1400,900")
  for i in 0..24 {
    start = Vector(-1400.0 + 115.0 * F64(i), water_level + 10.0 + 2.0 * scatter(F64(i)))
    sketch.add(:dry, 22, [
      start,
      start + Vector(60, -7),
      start + Vector(130, 1),
      start + Vector(200, -6),
    ])
  }

  for i in 0..70 {
    start = Vector(-1300.0 + 37.0 * F64(i), 172.0 + 32.0 * scatter(F64(i) * 1.7))
    length = 80.0 + 50.0 * scatter(F64(i))
    sketch.add(:white, 2.5, [start, start + Vector(length * 0.4, -4), start + Vector(length, 1)])
  }

  sketch
}

pub view Backdrop() {
  <Drawing sketch={town}/>
  <Drawing sketch={far_water}/>
}

pub view Drawbridge(degrees: F64) {
  <HalfBridge degrees={degrees}/>
  <g transform="scale(-1 1)"><HalfBridge degrees={degrees}/></g>
}

view HalfBridge(degrees: F64) {
  live angle = degrees.to_radians()
  live shackle = Vector(-leaf_length, 0) + Vector(@angle.cos(), -@angle.sin()) * 60.0

  <line class="chain" x1="-470" y1="-286" x2={@shackle.x} y2={@shackle.y}/>
  <Drawing
    sketch={leaf}
    class="leaf"
    transform={placed(Vector(-leaf_length, 0), degrees: -degrees)}
  />
  <Drawing sketch={bank}/>
}

// This is drawn over the runners, so it hides whatever of them is under water.
pub view River() { <Drawing sketch={near_water}/> }
