// Draws a boat from the same parts that can snag the team, with its smoke and steam.
import ../rules/boats {
  Boat, Part, apparent_size, arrival, is_steam_up, passing_ticks, steam_starts,
}
import ../rules/bridge { water_level }
import ../rules/crossing { Crossing }
import ../rules/ticks { eased, in_seconds, share_of }
import ../rules/vector { Vector }
import ./drawing { Drawing, placed }
import ./lettering
import ./scenery { horizon }
import ./sketch { Layer, Mark, Sketch }

const deck = -10.0

pub const steamers = Boat.all.map(boat => steamer(boat))

fn steamer(boat: Boat) -> Sketch {
  var sketch = Sketch(trimmings(boat))
  for part in boat.parts() {
    match part.kind {
      :funnel => add_funnel(edit sketch, part)
      :cabin => add_cabin(edit sketch, part)
    }
  }

  add_hull(edit sketch, boat.beam / 2.0)
  sketch
}

// These are all too low for a runner to hit.
fn trimmings(boat: Boat) -> Str {
  match boat {
    :duchess => """
      shape 7 -140,112 -140,112 -140,-30 -190,-62 -242,-30 -246,112 -246,112
      dry 13 -238,40 -140,40; dry 13 -238,66 -140,66; dry 13 -238,92 -140,92; ink 4 -246,18 -140,16
      ink 3 -192,14 -228,-22; ink 3 -192,14 -192,-48; ink 3 -192,14 -156,-22
      shape 7 140,112 140,112 140,-30 190,-62 242,-30 246,112 246,112
      dry 13 238,40 140,40; dry 13 238,66 140,66; dry 13 238,92 140,92; ink 4 246,18 140,16
      ink 3 192,14 228,-22; ink 3 192,14 192,-48; ink 3 192,14 156,-22
      """
    :mudlark => """
      ink 9 200,10 306,-140; ink 2.5 190,-120 306,-138; ink 3 304,-138 305,-40
      blot 3 278,-44 278,-44 332,-44 332,-44 324,-6 305,4 286,-6; ink 5 298,12 298,34; ink 4 313,22 313,52
      """
    else => ""
  }
}

fn corners(part: Part) -> List<Vector> {
  (left, right) = (part.x - part.width / 2.0, part.x + part.width / 2.0)
  [Vector(left, 40), Vector(left, part.top), Vector(right, part.top), Vector(right, 40)]
}

fn add_walls(edit sketch: Sketch, part: Part) {
  box = corners(part)
  sketch.add(:shape, 0, box.flat_map(corner => [corner, corner]))
  sketch.add(:mist, 24, [box[2] + Vector(-15, 2), box[3] + Vector(-15, 0)])
  sketch.add(:ink, 6, [box[1], box[1].toward(box[0], 0.5) + Vector(2, 0), box[0]])
  sketch.add(:ink, 8, [box[2], box[2].toward(box[3], 0.5) - Vector(2, 0), box[3]])
}

fn add_funnel(edit sketch: Sketch, part: Part) {
  add_walls(edit sketch, part)
  half = part.width / 2.0

  // The top is kept pale, so that a runner shows up against it.
  for (mark, drop, width) in [
    (Mark.ink, 3.0, 10.0),
    (Mark.mist, 30.0, 40.0),
    (Mark.ink, 52.0, 4.0),
    (Mark.dry, 140.0, 26.0),
    (Mark.dry, 176.0, 14.0),
  ] {
    middle = Vector(part.x, part.top + drop)
    sketch.add(mark, width, [
      middle - Vector(half + 2.0, 0),
      middle + Vector(0, 4),
      middle + Vector(half + 5.0, 0),
    ])
  }
}

fn add_cabin(edit sketch: Sketch, part: Part) {
  add_walls(edit sketch, part)
  eave = part.width / 2.0 + 8.0
  roof = Vector(part.x, part.top + 4.0)
  sketch.add(:ink, 12, [roof - Vector(eave, 0), roof - Vector(0, 3), roof + Vector(eave + 6.0, 0)])
  windows = (part.width / 46.0).to_int_clamped(2, 12)
  for i in 0..windows {
    x = part.x + (part.width - 14.0) * ((F64(i) + 0.5) / F64(windows) - 0.5)
    sketch.add(:dot, 2, [Vector(x, part.top + 40.0), Vector(12, 16)])
    sketch.add(:white, 3, [Vector(x - 6.0, part.top + 42.0), Vector(x - 1.0, part.top + 29.0)])
  }
}

fn add_hull(edit sketch: Sketch, half: F64) {
  prow = Vector(0, deck - 32.0)
  keel = Vector(0, water_level + 4.0)
  for side in [-1.0, 1.0] {
    rail = [prow, Vector(side * half * 0.55, deck - 16.0), Vector(side * half, deck + 18.0)]
    flank = [rail[2], Vector(side * half * 0.95, 70), Vector(side * half * 0.8, keel.y)]
    sketch.add(:blot, 4, rail[..] + flank + [flank[2], keel, keel, prow])
    sketch.add(:white, 8, rail.map(point => point + Vector(0, 16)))
    sketch.add(:white, 13, [keel, Vector(side * half * 0.4, 102), Vector(side * half * 1.1, 122)])
    sketch.add(:white, 4, [
      keel - Vector(0, 22),
      Vector(side * half * 0.25, 86),
      Vector(side * half * 0.6, 90),
    ])
  }
}

const names = Boat.all.map(boat => lettering.written(boat.title.upper_ascii(), 34))

// How large the boat looks. Once it's through it looms up at us, and a snag twangs it back upriver.
fn size_in(crossing: Crossing) -> F64 {
  now = crossing.team.tick
  match crossing.outcome {
    :undecided => apparent_size(now)
    :cleared(tick) => 1.0 + 0.3 * in_seconds(now - tick)
    :snagged(tick, _, _) => 1.0 - 0.55 * share_of(now - tick, 240).sqrt()
  }
}

pub view Steamer(crossing: Crossing, clock: Int) {
  live boat = crossing.boat
  live size = size_in(crossing)

  // A boat that has passed drops out of the bottom of the picture.
  live nearer = max(@size - 1.0, 0.0)
  live waterline = horizon + (water_level - horizon) * @size + @nearer * (600.0 + 1300.0 * @nearer)

  <g class="boat" transform={placed(Vector(0, @waterline - water_level * @size), scale: @size)}>
    for i, part in @boat.parts() key i {
      if part.kind == :funnel and not is_steam_up(crossing.team.tick) and @size <= 1.0 {
        <Smoke funnel={part} clock={clock}/>
      }
    }
    <Drawing sketch={steamers[Int(@boat)]}/>
    <path class="paper" d={names[Int(@boat)]} transform="translate(0 40)"/>
  </g>
}

const puff = Sketch(
  "tint 0 -30,8 -26,-12 -8,-18 6,-28 24,-16 32,4 14,20 -12,20; ink 2 -30,4 -24,-12 -10,-15; ink 2 -6,-21 8,-27 22,-17"
)

view Smoke(funnel: Part, clock: Int) {
  for i in 0..5 {
    age = (in_seconds(clock) / 3.0 + F64(i) / 5.0).floor_mod(1.0)
    <Drawing
      sketch={puff}
      opacity={1.0 - age}
      transform={placed(
        Vector(funnel.x + 90.0 * age * age, funnel.top - 14.0 - 170.0 * age),
        degrees: F64(i) * 25.0 - 50.0,
        scale: 0.9 + 1.3 * age,
      )}
    />
  }
}

const updraft =
  Sketch("ink 1.6 -12,24 -14,52 -11,84; ink 1.6 2,26 4,60 1,104; ink 1.6 15,24 17,46 15,70")

// The plumes that lift umbrellas, as wide as the rules have them.
pub view Steam(boat: Boat, tick: Int) {
  live size = apparent_size(tick)

  for i, part in boat.parts() key i {
    if part.kind != :funnel { continue }
    mouth = Vector(part.x * @size, horizon + (part.top - horizon) * @size)
    <g class="steam" opacity={0.6 * share_of(tick - steam_starts, 12)}>
      for n in 0..11 {
        age = (in_seconds(tick) * 1.1 + F64(n) * 0.37).floor_mod(1.0)
        spread = (F64(n) / 10.0 - 0.5) * part.plume_width() * min(0.3 + age * 3.0, 1.0)
        <g
          opacity={min(3.0 - 3.0 * age, 1.0)}
          transform={placed(mouth + Vector(spread, -10.0 - 380.0 * age), scale: 0.6 + 0.9 * age)}
        >
          <Drawing sketch={puff}/>
          <Drawing sketch={updraft}/>
        </g>
      }
    </g>
  }
}

// A dotted line around the room that the boat will need.
pub view Clearance(boat: Boat, is_labeled: Bool) {
  <g class="clearance">
    for i, part in boat.parts() key i {
      if part.kind != :funnel { continue }
      <path d="M{part.x - part.width / 2.0},{part.top + 90.0} v-90 h{part.width} v90"/>
      if is_labeled { <text x={part.x} y={part.top + 22.0}>"funnel"</text> }
    }
  </g>
}
