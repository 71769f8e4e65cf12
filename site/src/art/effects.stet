// Makes each cause visible. A cue is drawn as it crosses between runners, and the reaction that it
// sets off gets a word.
import ../rules/bridge { water_level }
import ../rules/crossing { Crossing, splash_ticks }
import ../rules/reactions { Cue, Reaction }
import ../rules/story { Event, Signal }
import ../rules/team { Team }
import ../rules/ticks { share_of }
import ../rules/vector { Vector }
import ../rules/wardrobe { everyone }
import ./brush { scatter }
import ./drawing { Drawing, placed }
import ./lettering
import ./sketch { Sketch }

const word_ticks = 130

table word_for(reaction: Reaction) -> Str {
  :oompah  => "OOMPAH"
  :billow  => "WHOOSH"
  :lunge   => "ZING"
  :collide => "OOF"
  :bristle => "PRICKLE"
  :pop     => "POP!"
  :sway    => "SWISH"
  :ring    => "BONG"
  :clang   => "CLANG"
  :flip    => "FWUMP"
  :soar    => "WHEE"
  :spill   => "PUFF"
  :sneeze  => "ACHOO!"
  :flap    => "BAWK!"
}

const words = Reaction.all.map(reaction => lettering.written(word_for(reaction), 23))
const bonk = lettering.written("BONK!", 70)
const toot = lettering.written("TOOT TOOT!", 54)

// Each of these travels to the right. The cues that are left out come from things that touch, or
// from a tuba or a plume that's already in the picture.
table shorthand_for(cue: Cue) -> Str {
  :gust  => "white 24 -30,0 26,0; ink 4 -34,-12 4,-14 20,-24 12,-33 5,-25; ink 5 -40,0 0,1 34,-3; ink 4 -32,12 6,14 22,22 15,32 8,25"
  :dust  => "tint 0 -24,4 -14,-16 10,-20 26,-2 12,18 -10,16; dot 0 -12,-6 2,2; dot 0 0,-12 2.4,2.4; dot 0 12,-6 2,2; dot 0 -4,4 2.6,2.6; dot 0 8,9 2,2; dot 0 19,2 2,2; dot 0 -16,9 1.6,1.6"
  :quill => "white 9 -20,0 26,0; ink 5 -20,0 26,0; ink 4.4 -30,-12 10,-20; ink 4.4 -28,12 12,19"
  :din   => "white 20 -12,0 20,0; ink 3 -12,-9 -8,0 -12,9; ink 3.6 -2,-16 5,0 -2,16; ink 4 8,-24 18,0 8,24"
  :iron  => "white 20 -30,0 30,0; ink 4.4 -30,0 -18,-11 -18,-11 -8,11 -8,11 4,-11 4,-11 14,11 14,11 30,-4"
  :breath or :swing or :bump or :spines or :steam => ""
}

const missiles = Cue.all.map(cue => Sketch(shorthand_for(cue)))

const burst = spray(12, from_degrees: 0, to_degrees: 330)
const splash = spray(9, from_degrees: -150, to_degrees: -30)

fn spray(count: Int, from_degrees: F64 = 0, to_degrees: F64 = 0) -> Sketch {
  var sketch = Sketch {}
  for i in 0..count {
    degrees = from_degrees + (to_degrees - from_degrees) * F64(i) / F64(count - 1)
    ray = Vector(1.0 + 0.25 * scatter(degrees), 0).turned(degrees)
    sketch.add(:ink, 5, [ray * 40.0, ray * 18.0])
    sketch.add(:dot, 0, [ray * 49.0, Vector(2, 2)])
  }

  sketch
}

pub view Antics(team: Team) {
  for i, signal in team.in_flight key i {
    <Drawing
      sketch={missiles[Int(signal.cue)]}
      data-cue={signal.cue.name}
      transform={flight_of(team, signal)}
    />
  }
  for i, event in team.story.events.filter(event => team.tick - event.tick < word_ticks) key i {
    waist = team.waist(event.runner())
    age = share_of(team.tick - event.tick, word_ticks)
    if event.reaction == :pop {
      <Spray
        sketch={burst}
        at={waist + team.bunch_offset(event.runner())}
        age={age * 1.6}
        size={1.7}
      />
    }
    if event.reaction == :collide {
      <Spray
        sketch={burst}
        at={waist.toward(team.waist(event.signal.from), 0.5)}
        age={age * 2.5}
        size={1.2}
      />
    }
    <Word
      path={words[Int(event.reaction)]}
      at={waist + word_offset(event)}
      age={age}
      data-reaction={event.reaction.name}
    />
  }
}

fn flight_of(team: Team, signal: Signal) -> Text {
  from = team.waist(signal.from) + Vector(0, -70)
  to = team.waist(signal.to)
    + if signal.cue == :quill { team.bunch_offset(signal.to) } else { Vector(0, -70) }
  share = share_of(team.tick - signal.sent, max(signal.cue.travel, 1))

  // It arcs over their heads, where the paper is clear.
  arc = Vector(0, -170.0 * share * (1.0 - share))
  placed(
    from.toward(to, 0.2 + 0.8 * share) + arc,
    degrees: (to - from).y.atan2((to - from).x).to_degrees(),
  )
}

// Props speak overhead and suits underfoot, and neighbors' words are staggered to keep them apart.
fn word_offset(event: Event) -> Vector {
  stagger = F64(event.runner() % 2) * 26.0
  match event.reaction.needs?.slot {
    some(:prop) => Vector(0, -168.0 - stagger)
    some(:suit) => Vector(0, 84.0 + stagger)
    none => Vector(50.0 * F64(event.heading()), -118)
  }
}

// The boat's verdict, and the splashes that may follow it.
pub view Aftermath(crossing: Crossing) {
  live now = crossing.team.tick

  if crossing.outcome is :cleared(tick) {
    <Word path={toot} at={Vector(0, -260)} age={share_of(@now - tick, 300)}/>
  }
  if crossing.outcome is :snagged(tick, _, place) {
    <g class="impact">
      <Spray sketch={burst} at={place} age={share_of(@now - tick, 70)} size={3.0}/>
    </g>
    <Word path={bonk} at={place - Vector(0, 170)} age={share_of(@now - tick, 220)}/>
  }
  for runner in everyone {
    tick = crossing.dunked_at[runner] else continue
    <Spray
      sketch={splash}
      at={Vector(crossing.team.waist(runner).x, water_level + 10.0)}
      age={share_of(@now - tick, splash_ticks)}
      size={3.2}
    />
  }
}

// In both of these, `age` runs from 0 to 1.
view Spray(sketch: Sketch, at: Vector, age: F64, size: F64) {
  if age < 1.0 {
    <Drawing
      sketch={sketch}
      transform={placed(at, scale: size * (0.4 + 0.6 * age.sqrt()))}
      opacity={min(2.5 - 2.5 * age, 1.0)}
    />
  }
}

view Word(path: Str, at: Vector, age: F64, ...g) {
  <g
    ...
    transform={placed(at, degrees: -6, scale: min(0.5 + age * 7.0, 1.0))}
    opacity={min(5.0 - 5.0 * age, 1.0)}
  >
    <path class="word" d={path}/>
  </g>
}
