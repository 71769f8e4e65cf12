// The end of the race, which everyone reaches, wet or dry. We run along beside the team, so the
// street slides past them.
import ../rules/crossing { Crossing }
import ../rules/ticks { in_seconds, share_of, ticks_per_second }
import ../rules/vector { Vector }
import ./brush { scatter }
import ./drawing { Drawing, placed }
import ./figures { RopedTeam }
import ./lettering
import ./pose { finishers }
import ./sketch { Sketch }

const sprint_ticks = 4 * ticks_per_second

const post = Sketch("""
  ink 12 0,-330 2,-160 0,14; dry 10 3,10 4,-170 2,-330; dot 0 0,-336 8,8
  blot 4 4,-322 4,-322 70,-330 140,-318 210,-326 210,-326 190,-294 190,-294 210,-262 210,-262 140,-256 70,-268 4,-260 4,-260
  dry 30 0,4 -14,40 -36,100
  """)

const banner = lettering.written("FINISH", 36)

const road =
  Sketch("dry 16 -900,6 -300,4 300,7 1000,4; ink 8 900,6 0,4 -900,7; mist 40 -900,50 0,46 1000,52")

const street = crowd()

fn crowd() -> Sketch {
  var sketch = Sketch {}
  for i in 0..44 {
    head = Vector(
      -1300.0 + 56.0 * F64(i) + 12.0 * scatter(F64(i)),
      -122.0 + 16.0 * scatter(F64(i) + 0.5),
    )
    sketch.add(:tint, 0, brush.oval(head, Vector(12, 14)))
    sketch.add(:wash, 34, [head + Vector(0, 26), Vector(head.x, 0)])
    if i % 3 != 0 {
      sketch.add(:wash, 8, [head + Vector(16, 28), head + Vector(27, 2), head + Vector(24, -30)])
    }
  }

  sketch
}

const puddle =
  Sketch("blot 0 -26,14 -8,9 22,11 32,17 8,23 -18,21; dot 0 -38,22 4,2; dot 0 42,24 3,2")

pub view FinishLine(crossing: Crossing, clock: Int) {
  live remaining = 1.0 - share_of(clock, sprint_ticks)
  live post_x = -385.0 + 900.0 * @remaining * @remaining
  live poses = finishers(crossing, clock)

  <Drawing sketch={street} transform={placed(Vector(@post_x * 0.7 + 300.0, 0))}/>
  <Drawing sketch={road}/>
  <g class="finish-post" transform={placed(Vector(@post_x, 0))}>
    <Drawing sketch={post}/>
    <path class="paper" d={banner} transform="translate(98 -293)"/>
  </g>
  for pose in @poses {
    if pose.is_inky {
      <Drawing sketch={puddle} transform={placed(Vector(pose.waist.x, 4))}/>
    }
  }
  <RopedTeam poses={@poses}/>
  <Confetti flakes={if crossing.outcome is :cleared(_) { 90 } else { 20 }} clock={clock}/>
}

const flake = "M-6,-3 6,-4 5,3 -6,3Z"

view Confetti(flakes: Int, clock: Int) {
  <g class="red confetti">
    for i in 0..flakes {
      <path d={flake} transform={fluttering(F64(i), in_seconds(clock))}/>
    }
  </g>
}

fn fluttering(seed: F64, seconds: F64) -> Text {
  fallen = seconds * (130.0 + 50.0 * scatter(seed + 0.2)) + 450.0 * scatter(seed + 0.4)
  drift = 18.0 * (seconds * 2.0 + seed).sin()
  placed(
    Vector(560.0 * scatter(seed) + drift, fallen.floor_mod(900.0) - 800.0),
    degrees: seed * 50.0 + seconds * 260.0 * scatter(seed + 0.6),
  )
}
