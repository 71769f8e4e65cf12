// All that's needed to draw one runner at one moment.
import ../rules/bridge { Bridge }
import ../rules/crossing { Crossing }
import ../rules/garland { is_at_end, leg_length }
import ../rules/reactions { Reaction }
import ../rules/rope { Rope }
import ../rules/team { upright_bunch }
import ../rules/vector { Vector }
import ../rules/wardrobe { Outfit, Runner, everyone, team_size }

pub data Pose {
  key runner: Runner,
  outfit: Outfit,
  waist: Vector,
  // This is in degrees, and is positive when the head is further forward than the feet.
  lean: F64,
  // A count of ticks, which keeps the legs going.
  stride: Int,
  bunch: Vector,
  // Each reaction that's going on, and how far through it is.
  acts: List<(Reaction, F64)> = [],
  handhold: Vector? = none,
  is_dangling: Bool = false,
  is_inky: Bool = false,
}

pub fn Pose.doing(self, reaction: Reaction) -> F64? {
  @acts.first_where(act => act.0 == reaction).map(act => act.1)
}

// Swings between -1 and 1, about once in this many ticks.
pub fn Pose.wobble(self, period: F64) -> F64 { (F64(@stride) * 6.3 / period).sin() }

// No two runners are in step.
pub fn stride_of(runner: Runner, clock: Int) -> Int { clock + runner * 23 }

pub fn poses_in(crossing: Crossing, clock: Int) -> List<Pose> {
  claim shows_who_drips(result, crossing)

  // Everyone is posed where the rules have them, and so are their balloons, which spines can reach.
  claim every runner: Runner {
    identical(result[runner].waist, crossing.team.waist(runner))
      and identical(result[runner].bunch, crossing.team.bunch_offset(runner))
  }

  team = crossing.team
  bridge = Bridge(team.tick)
  everyone.map(runner => {
    is_dangling = bridge.footing(runner) is none
    is_holding = is_at_end(runner) and team.tick > 0 and crossing.is_holding_on()
    Pose {
      runner,
      outfit: team.kit.outfits[runner],
      waist: team.waist(runner),
      lean: if is_dangling {
        (team.garland.velocities[runner].x * -0.1).clamp(-45.0, 45.0)
      } else {
        4.0
      },
      stride: stride_of(runner, clock),
      bunch: team.bunch_offset(runner),
      acts: Reaction.all.filter_map(act => team.doing(runner, act).map(share => (act, share))),
      handhold: if is_holding { bridge.handhold(runner) } else { none },
      is_dangling,
      is_inky: crossing.dunked_at[runner] is not none,
    }
  })
}

// The team as it runs through the finish line.
pub fn finishers(crossing: Crossing, clock: Int) -> List<Pose> {
  claim shows_who_drips(result, crossing)

  outfits = crossing.team.kit.outfits
  rope = Rope(everyone.map(runner => {
    bounce = 4.0 * (F64(stride_of(runner, clock)) * 0.09).sin().abs()
    float = if outfits[runner].has(:balloons) { 30.0 } else { 0.0 }
    Vector(-270.0 + 102.0 * F64(runner), -leg_length - bounce - float)
  }))

  everyone.map(runner => Pose {
    runner,
    outfit: outfits[runner],
    waist: rope.waist(runner),
    lean: 6.0,
    stride: stride_of(runner, clock),
    bunch: upright_bunch,
    is_inky: crossing.dunked_at[runner] is not none,
  })
}

// All seven are there, and just those who were dunked are inky.
spec fn shows_who_drips(poses: [Pose], crossing: Crossing) -> Bool {
  poses.size == team_size and every runner: Runner {
    poses[runner].runner == runner
      and poses[runner].is_inky == (crossing.dunked_at[runner] is not none)
  }
}
