// Draws the team on its rope.
import ../rules/rope { link_length }
import ../rules/vector { Vector }
import ./bodies
import ./brush
import ./drawing { Drawing, placed }
import ./pose { Pose }
import ./sketch { Sketch }

pub view RopedTeam(poses: [Pose]) {
  <path class="rope" d={rope_through(poses)}/>
  <path class="rope-twist" d={rope_through(poses)}/>
  for pose in poses {
    if pose.handhold is some(handhold) { <GrippingArm waist={pose.waist} handhold={handhold}/> }
    <Figure pose={pose}/>
  }
}

// One unbroken line through every waist, which droops wherever it's slack.
fn rope_through(poses: [Pose]) -> Text {
  var path = "M{pair(poses[0].waist)}"
  for i in 1..poses.size {
    (from, to) = (poses[i - 1].waist, poses[i].waist)
    slack = max(F64(link_length) - (to - from).length(), 0.0)
    path.add(" Q{pair(from.toward(to, 0.5) + Vector(0, 11.0 * slack.sqrt()))} {pair(to)}")
  }

  path
}

fn pair(point: Vector) -> Text { "{point.x.to_fixed(1)},{point.y.to_fixed(1)}" }

view GrippingArm(waist: Vector, handhold: Vector) {
  live shoulder = waist + Vector(0, -36)
  live elbow = @shoulder.toward(handhold, 0.5) + Vector(0, 7)

  <path class="ink" d={brush.stroke([@shoulder, @elbow, handhold], 8)}/>
  <circle class="ink grip" cx={handhold.x} cy={handhold.y} r="6"/>
}

const belt = Sketch("ink 6 -16,-2 0,1 18,-2; white 1.6 -13,-1 0,1 14,-1")

view Figure(pose: Pose) {
  live frame = bodies.frame_of(pose.stride)

  <g class="runner" data-runner={pose.runner} transform={placed(pose.waist, degrees: pose.lean)}>
    <Drawing sketch={bodies.back_arms[@frame]}/>
    <Drawing sketch={bodies.legs[@frame]} class="legs"/>
    <Drawing sketch={bodies.vest}/>
    <Drawing sketch={bodies.heads[pose.runner]}/>
    if pose.is_dangling {
      <Drawing sketch={bodies.gasp}/>
    } else {
      <Drawing sketch={bodies.smile}/>
    }
    <Drawing sketch={bodies.front_arms[@frame]}/>
    <Drawing sketch={belt}/>
    <Drawing sketch={bodies.bibs[pose.runner]} transform="translate(1 -21)"/>
  </g>
}
