// Draws the team on its rope. A press goes by `data-owner` and `data-piece`, so whatever is drawn
// of a runner has to be inside the one, and whatever is drawn of a piece inside both.
import ../rules/rope { link_length }
import ../rules/team { spines_middle }
import ../rules/vector { Vector }
import ../rules/wardrobe { Piece }
import ./bodies
import ./brush
import ./costumes
import ./drawing { Drawing, placed }
import ./pose { Pose }
import ./sketch { Sketch }

pub view RopedTeam(poses: [Pose]) {
  live rope = rope_through(poses)

  // Capes and spines go behind everyone, so that they don't hide a neighbor's prop.
  for pose in poses {
    <g
      data-owner={pose.runner}
      data-piece={pose.outfit.suit?.name}
      transform={placed(pose.waist, degrees: pose.lean)}
    >
      <BackOfSuit pose={pose}/>
    </g>
  }
  <path class="rope" d={@rope}/>
  <path class="rope-twist" d={@rope}/>
  for pose in poses {
    if pose.handhold is some(handhold) {
      <g data-owner={pose.runner}><GrippingArm waist={pose.waist} handhold={handhold}/></g>
    }
    <Figure pose={pose}/>
  }
}

// One unbroken line through every waist, which droops wherever it's slack.
fn rope_through(poses: [Pose]) -> Text {
  var path = "M{pair(poses[0].waist)}"
  for i in 1..poses.size {
    (from, to) = (poses[i - 1].waist, poses[i].waist)
    slack = max(F64(link_length) - (to - from).length(), 0.0)
    path.add(" Q{pair(from.toward(to, 0.5) + Vector(0, 11.0 * slack.sqrt()))} {pair(to)}")
  }

  path
}

fn pair(point: Vector) -> Text { "{point.x.to_fixed(1)},{point.y.to_fixed(1)}" }

view GrippingArm(waist: Vector, handhold: Vector) {
  live shoulder = waist + Vector(0, -36)
  live elbow = @shoulder.toward(handhold, 0.5) + Vector(0, 7)

  <path class="ink" d={brush.stroke([@shoulder, @elbow, handhold], 8)}/>
  <circle class="ink grip" cx={handhold.x} cy={handhold.y} r="6"/>
}

const belt = Sketch("ink 6 -16,-2 0,1 18,-2; white 1.6 -13,-1 0,1 14,-1")

view Figure(pose: Pose) {
  live frame = bodies.frame_of(pose.stride)
  live suit = pose.outfit.suit
  live runner = pose.runner
  live is_gripping = pose.handhold is not none

  <g
    class="runner"
    data-runner={pose.runner}
    data-owner={pose.runner}
    transform={placed(pose.waist, degrees: pose.lean)}
  >
    if not @is_gripping and @suit != :chicken { <Drawing sketch={bodies.back_arms[@frame]}/> }
    <Drawing sketch={bodies.legs[@frame]} class="legs"/>
    <Drawing sketch={bodies.vest}/>
    if @suit != :armor {
      <Drawing sketch={bodies.heads[@runner]}/>
      if pose.is_dangling {
        <Drawing sketch={bodies.gasp}/>
      } else {
        <Drawing sketch={bodies.smile}/>
      }
    }
    if @suit is some(suit) { <FrontOfSuit suit={suit}/> }
    if pose.is_inky { <Ink stride={pose.stride}/> }
    <Drawing sketch={belt}/>
    if pose.outfit.prop is some(prop) {
      <Drawing sketch={costumes.holding_arm}/>
      <Prop prop={prop} pose={pose}/>
    } else {
      <Drawing sketch={bodies.front_arms[@frame]}/>
    }
    <Drawing sketch={bodies.bibs[@runner]} transform="translate(1 -21)"/>
  </g>
}

view Ink(stride: Int) {
  <g class="dripping">
    <Drawing sketch={bodies.coat_of_ink}/>
    for i in 0..5 {
      age = (F64(stride) / 70.0 + F64(i) * 0.43).floor_mod(1.0)
      <Drawing
        sketch={bodies.drip}
        transform={placed(Vector((F64(i) - 2.2) * (13.0 + 9.0 * age), -30.0 + 90.0 * age * age))}
      />
    }
  </g>
}

view BackOfSuit(pose: Pose) {
  if pose.doing(:billow) is some(share) {
    <Drawing
      sketch={costumes.full_cape}
      class="full-cape"
      transform="rotate({2.0 * pose.wobble(30)}) scale({0.6 + 0.4 * swell(share)})"
    />
  } else if pose.outfit.has(:cape) {
    <Drawing sketch={costumes.cape} transform="rotate({5.0 * pose.wobble(70)} 0 -46)"/>
  } else if pose.outfit.has(:hedgehog) {
    <Drawing
      sketch={costumes.spines}
      transform={placed(spines_middle, scale: 1.0 + 0.4 * swell(pose.doing(:bristle) else 0.0))}
    />
  } else if pose.doing(:flap) is not none {
    <Drawing
      sketch={costumes.wing}
      transform="translate(14 -38) scale(-1.3 1.3) rotate({15.0 + 50.0 * pose.wobble(20)})"
    />
    <Drawing
      sketch={costumes.wing}
      transform="translate(-12 -38) scale(1.3) rotate({15.0 + 50.0 * pose.wobble(20)})"
    />
  }
}

// Rises quickly from 0 to 1 at the start of a reaction, and falls back at its end.
fn swell(share: F64) -> F64 { min(min(share, 1.0 - share) * 12.0, 1.0) }

view FrontOfSuit(suit: Piece) {
  <g data-piece={suit.name}>
    match suit {
      :hedgehog => {
        <Drawing sketch={costumes.hedgehog_belly}/>
        <Drawing sketch={costumes.snout}/>
      }
      :armor => {
        <Drawing sketch={costumes.breastplate}/>
        <Drawing sketch={costumes.helmet}/>
      }
      :chicken => {
        <Drawing sketch={costumes.chicken_body}/>
        <Drawing sketch={costumes.chicken_hood}/>
      }
      else => <Drawing sketch={costumes.cape_clasp}/>
    }
  </g>
}

view Prop(prop: Piece, pose: Pose) {
  <g data-piece={prop.name}>
    match prop {
      :balloons => <Balloons pose={pose}/>
      :umbrella if pose.doing(:flip) is not none => <Drawing
        sketch={costumes.flipped_umbrella}
        class="flipped"
      />
      :umbrella => <Drawing sketch={costumes.umbrella}/>
      :tuba => <Drawing
        sketch={costumes.tuba}
        transform="scale({1.0 + 0.14 * swell(pose.doing(:oompah) else 0.0)})"
      />
      :magnet => <Drawing sketch={costumes.magnet}/>
      else => <Drawing
        sketch={costumes.pepper}
        transform="rotate({55.0 * swell(pose.doing(:spill) else 0.0)} 30 -44)"
      />
    }
  </g>
}

// The bunch is drawn just where the rules have it, however its runner leans.
view Balloons(pose: Pose) {
  live hand = costumes.hand.turned(pose.lean)

  <g transform="rotate({-pose.lean})">
    <line class="string" x1={@hand.x} y1={@hand.y} x2={pose.bunch.x} y2={pose.bunch.y + 50.0}/>
    <Drawing sketch={costumes.balloons} transform={placed(pose.bunch)}/>
  </g>
}
