// Checks a clearance against the picture. It shares only the boats' measurements with the rules.
import ./boats { Boat, arrival }
import ./crossing { Crossing }
import ./helpers { dressed, dressed_in }
import ./kit { Change, Kit }
import ./vector { Vector }
import ./wardrobe { Piece, Runner, team_size }

// How far a point is inside the boat, which is negative if it's outside.
fn depth_in(parts: [boats.Part], point: Vector) -> F64 {
  var deepest = -F64.infinity()
  for part in parts {
    deepest = max(deepest, min(part.width / 2.0 - (point.x - part.x).abs(), point.y - part.top))
  }

  deepest
}

// The deepest that any sole or any of the rope is in the boat, trying about every half pixel of
// rope.
fn deepest_in_boat(crossing: Crossing) -> F64 {
  (parts, waists) = (crossing.boat.parts(), crossing.team.garland.rope.waists())
  var deepest = -F64.infinity()
  for waist in waists {
    for side in [-16.0, 16.0] {
      deepest = max(deepest, depth_in(parts, waist + Vector(side, 55)))
    }
  }

  for front in 1..team_size {
    (from, to) = (waists[front - 1], waists[front])
    for i in 0..200 {
      deepest = max(deepest, depth_in(parts, from + (to - from) * (F64(i) / 200.0)))
    }
  }

  deepest
}

// Plays until the outcome is known, making a change this many ticks after the boat arrives. Nothing
// may be in the boat at any tick of her passing, unless she strikes at that very tick.
fn watch_passing(boat: Boat, take kit: Kit, change: (Int, Change)? = none) -> Crossing {
  var crossing = Crossing(boat, kit)
  while crossing.outcome == :undecided {
    if change is some((delay, wanted)) and crossing.team.tick == arrival + delay {
      crossing.change(wanted)
    }

    crossing.step()
    if crossing.outcome is :snagged(..) {
      expect crossing.team.tick >= arrival and deepest_in_boat(crossing) > -0.3
    } else if crossing.team.tick >= arrival {
      expect deepest_in_boat(crossing) <= 0.001
    }
  }

  if crossing.outcome is :cleared(_) { expect crossing.team.tick == arrival + 70 }
  crossing
}

type Delay = Int where -150 <= it < 70

// Few generated teams clear a boat, so these are given balloons, and then have them moved.
test "whatever is worn or swapped, a team is hit just when a sole or the rope is in the boat" (
  boat: Boat,
  pieces: [(Piece, Piece); 7],
  lifted: [Runner; 5],
  swapped: (Runner, Runner),
  delay: Delay,
) {
  set_time_limit(120s)
  var kit = dressed_in(pieces)
  for runner in lifted { kit.put_on(runner, :balloons) }

  _ = watch_passing(boat, kit, change: (delay, :trade(swapped.0, swapped.1, :prop)))
}

test "a rope that misses a funnel's corner by a pixel or two clears it" {
  outfits = each(
    "- umbrella tuba balloons+cape armor umbrella -",
    "cape umbrella tuba balloons+cape - umbrella+armor -",
  )

  expect watch_passing(:duchess, dressed(outfits)).outcome is :cleared(_)
}

test "a rope that only cuts a funnel's corner is caught" {
  kit = dressed("cape umbrella umbrella - - tuba+cape umbrella+armor")
  crossing = watch_passing(:duchess, kit, change: (-64, :trade(2, 3, :prop)))
  expect crossing.outcome is :snagged(_, :rope(..), _)
}

test "a team that's above the boat as she arrives is still hit if it drops onto her" {
  kit = dressed("- cape - umbrella")
  expect watch_passing(:puffin, kit).outcome is :cleared(_)
  dropped = watch_passing(:puffin, kit, change: (0, :take_off(3, :prop)))
  expect dropped.outcome is :snagged(tick, _, _) and tick > arrival
}
