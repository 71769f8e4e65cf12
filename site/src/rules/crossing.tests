import ./bridge { Bridge, water_level }
import ./commentary { countdown, headline }
import ./helpers { decided, dressed, dressed_in, pieces_of, played, plenty, step_with }
import ./reactions
import ./story
import ./wardrobe { names }

test "a plain team is snagged in the middle, and everyone goes in" {
  crossing = played(:puffin, dressed("-"))
  expect crossing.outcome is :snagged(_, :body(3), _) and crossing.dunked() == everyone
}

test "a plain team clears no boat" (boat: Boat) {
  expect played(boat, dressed("-")).outcome is :snagged(..)
}

test "an arch of balloons clears the tug, and stays dry" {
  crossing = played(:puffin, dressed("- - balloons balloons balloons"))
  expect crossing.outcome is :cleared(_) and crossing.dunked().is_empty()
}

test "a snagged runner who has balloons stays out of the river" {
  crossing = played(:duchess, dressed("balloons balloons - - - - armor"))
  expect not crossing.dunked().has(0) and crossing.dunked().has(6)
}

test "balloons that are handed out in midair save the day, but not after the bump" {
  (tick, is_saved) = each((arrival - 400, true), (arrival + 1, false))
  var crossing = Crossing(:puffin, dressed("-"))
  for _ in 0..tick { crossing.step() }

  for runner in 2..=4 { crossing.change(:put_on(runner, :balloons)) }

  while not crossing.is_over() { crossing.step() }

  expect (crossing.outcome is :cleared(_)) == is_saved
  expect crossing.swap_count == if is_saved { 3 } else { 0 }
}

test "only an umbrella that's over a funnel catches the steam" {
  events = played(:duchess, dressed("- umbrella - umbrella")).team.story.events
  expect not events.is_empty()
    and events.all(event => event.reaction == :soar and event.runner() == 3)
}

test "steam lifts nobody before the plume is drawn, or once the boat is through" {
  crossing = played(:puffin, dressed("- cape - umbrella"))
  events = crossing.team.story.events
  expect crossing.outcome is :cleared(_)

  // The plume appears four seconds before she arrives, and is felt at the next tick.
  expect events[0].tick == arrival - 4 * ticks_per_second + 1
  expect events.all(event => event.tick <= arrival + passing_ticks)
}

test "an umbrella doesn't start to soar a tick after the plume has gone" {
  crossing = played(:belle, dressed("- umbrella+chicken - balloons - balloons+armor"))
  expect crossing.outcome is :cleared(passed)
    and crossing.team.story.events.all(event => event.tick <= passed)
}

test "whenever an umbrella is handed over, it soars again just if the boat isn't yet through" {
  through = arrival + passing_ticks
  var bare = Crossing(:puffin, dressed("- - balloons - balloons"))
  while bare.team.tick < through - 140 { bare.step() }

  while bare.outcome == :undecided {
    var crossing = copy bare
    crossing.change(:put_on(3, :umbrella))
    while crossing.team.tick < through + 140 { crossing.step() }

    var wanted = List<Int>()
    for tick in bare.team.tick + 1..through + 1 by 130 { wanted.push(tick) }

    expect crossing.team.story.events.map(event => event.tick) == wanted
    bare.step()
  }
}

// The furthest that an end runner's waist gets from the railing, before the boat decides things.
fn longest_reach(outfits: Str) -> F64 {
  var crossing = Crossing(:duchess, dressed(outfits)), longest = 0.0
  while crossing.outcome == :undecided {
    crossing.step()
    for end in [0, 6] {
      reach = crossing.team.waist(end) - Bridge(crossing.team.tick).handhold(end)
      longest = max(longest, reach.length())
    }
  }

  longest
}

test "four knights who lunge at once don't pull an end runner's arm out of shape" {
  expect longest_reach("armor+magnet ".repeat(4) + "balloons balloons balloons") < 130.0
}

test "two lunges and a cape's swing on one beat don't pull Gus's arm out of shape" {
  outfits = "balloons ".repeat(4) + "tuba+armor magnet+cape magnet+armor"
  expect longest_reach(outfits) < 130.0
}

test "whatever is worn or swapped, the ends keep hold, nobody jumps, and it ends" (
  boat: Boat,
  pieces: [(Piece, Piece); 7],
  changes: List<Change>,
) {
  var crossing = Crossing(boat, dressed_in(pieces))
  while not crossing.is_over() {
    before = crossing.team.garland.rope.waists()
    step_with(edit crossing, changes)
    team = crossing.team
    is_falling = not crossing.is_holding_on() and weight_of(team) > 0
    expect team.tick
      <= arrival
        + passing_ticks
        + (if is_falling { 10 * ticks_per_second } else { aftermath_ticks })
    for runner in everyone { expect (team.waist(runner) - before[runner]).length() < 25.0 }

    if not crossing.is_holding_on() { continue }
    expect crossing.dunked().is_empty()
    for end in [0, 6] {
      expect (team.waist(end) - Bridge(team.tick).handhold(end)).length() < 130.0
    }
  }
}

test "every reaction leads back to a tuba, a magnet, steam or spines" (
  boat: Boat,
  pieces: [(Piece, Piece); 7],
  changes: List<Change>,
) {
  var crossing = Crossing(boat, dressed_in(pieces))
  while not crossing.is_over() { step_with(edit crossing, changes) }

  events = crossing.team.story.events
  for place, event in events {
    if event.signal.cause is some(cause) {
      expect cause < place and events[cause].tick <= event.signal.sent
      expect (events[cause].runner() - event.runner()).abs() <= 1
    } else {
      expect event.signal.cue is :breath | :iron | :steam | :spines
    }
  }
}

test "a reaction goes on from its cue until it's over or its piece comes off, and at no other time" (
  pieces: [(Piece, Piece); 7],
  moves: [(Runner, Runner, wardrobe.Slot); 16],
) {
  var crossing = Crossing(:colossus, dressed_in(pieces)), going = List<story.Event>()
  while crossing.outcome == :undecided {
    // Each swap is made twice, so that the pieces soon come back.
    if crossing.team.tick % 37 == 0 {
      (one, other, slot) = moves[crossing.team.tick / 74 % moves.size]
      crossing.change(:trade(one, other, slot))
    }

    seen = crossing.team.story.events.size
    crossing.step()
    team = crossing.team
    going.extend(team.story.events[seen..])
    going.retain(event => {
      is_worn = event.reaction.needs.map(piece => team.kit.outfits[event.runner()].has(piece))
      is_worn != false and team.tick - event.tick < event.reaction.lasts
    })

    for runner in everyone {
      for reaction in reactions.Reaction.all {
        expect (team.doing(runner, reaction) is not none)
          == going.any(event => event.runner() == runner and event.reaction == reaction)
      }
    }
  }
}

test "a team that's knocked off lands in its own order, and not in a lump" {
  team = played(:puffin, dressed("- tuba cape hedgehog armor")).team
  for front in 1..team_size { expect team.waist(front).x - team.waist(front - 1).x > 50.0 }
}

test "the same outfits play out alike, in whatever order they were put on" (
  boat: Boat,
  pieces: [(Piece, Piece); 7],
) {
  kit = dressed_in(pieces)
  var again = dressed("armor+tuba ".repeat(7).trim())
  for runner in reverse 0..team_size {
    for slot in wardrobe.Slot.all {
      again.take_off(runner, slot)
      if kit.outfits[runner].at(slot) is some(piece) { again.put_on(runner, piece) }
    }
  }

  expect played(boat, kit) == played(boat, again)
}

// Whether a boat overlaps a box that reaches this far to each side of a point, and below it.
fn overlaps(boat: Boat, point: Vector, aside: F64, below: F64) -> Bool {
  boat.parts().any(part => {
    point.x + aside > part.x - part.width / 2.0
      and point.x - aside < part.x + part.width / 2.0
      and point.y + below > part.top
  })
}

// How low the boat catches the rope in front of a runner, if it does.
fn catch_height(crossing: Crossing, back: Runner) -> F64? {
  (from, to) = (crossing.team.waist(back), crossing.team.waist(back + 1))
  List
    .filled_by(1000, i => from.toward(to, F64(i) / 1000.0))
    .filter(point => overlaps(crossing.boat, point, 0, 0))
    .map(point => point.y)
    .max()
}

// Compares the words, the impact and who's flung with where everyone is as the boat strikes.
fn expect_hit_as_seen(crossing: Crossing) {
  :snagged(_, _, impact) = crossing.outcome else return
  waists = crossing.team.garland.rope.waists()
  touched = everyone.filter(runner => overlaps(crossing.boat, waists[runner], 16, 55))
  named = everyone.filter(runner => countdown(crossing).contains(names[runner]))
  for runner in named { expect crossing.team.garland.velocities[runner].y < -750.0 }

  if not touched.is_empty() {
    expect named.size == 1 and touched.has(named[0]) and impact == waists[named[0]]
    expect touched.all(runner => waists[runner].y <= impact.y + 1.0)
    return
  }

  expect named.size == 2 and named[1] == named[0] + 1
  (from, to) = (waists[named[0]], waists[named[1]])
  expect ((impact - from).length() + (to - impact).length()).is_near((to - from).length(), 0.001)
  expect overlaps(crossing.boat, impact, 0, 0)
  for height in everyone[..6].filter_map(back => catch_height(crossing, back)) {
    expect height <= impact.y + 2.0
  }
}

test "whatever is worn, the boat hits the lowest runner that it touches, or else the rope" (
  boat: Boat,
  pieces: [(Piece, Piece); 7],
) {
  expect_hit_as_seen(decided(boat, dressed_in(pieces)))
}

// Few generated teams are caught by the rope alone, and many of these are.
test "wherever two bunches of balloons are, the Two Sisters hits what it's seen to" {
  var kit = Kit(plenty())
  first = each(0..team_size)
  kit.put_on(first, :balloons)
  kit.put_on(each(first..team_size), :balloons)
  expect_hit_as_seen(decided(:belle, kit))
}

test "just those who are hit, or whose stretch is caught, are flung upward" {
  (boat, outfits, flung): (Boat, Str, List<Runner>) = each(
    (:puffin, "- tuba cape hedgehog armor+balloons", [3]),
    (:belle, "- balloons - armor+balloons", [4, 5]),
  )

  var crossing = Crossing(boat, dressed(outfits)), before = List<Vector>()
  while crossing.outcome == :undecided {
    before = crossing.team.garland.rope.waists()
    crossing.step()
  }

  for runner in everyone {
    falling = (crossing.team.waist(runner).y - before[runner].y) * F64(ticks_per_second)
    jolt = crossing.team.garland.velocities[runner].y - falling
    expect jolt.is_near(if flung.has(runner) { -1500.0 } else { 0.0 }, 0.001)
  }
}

test "a tie goes to the runner, or the stretch of rope, that's nearer Ada" {
  (outfits, wanted) = each(
    ("- balloons - - - balloons", Snag.body(1)),
    ("- - balloons armor balloons", Snag.body(1)),
    ("- - - balloons", Snag.rope(1, 2)),
    ("- - armor+balloons - armor+balloons", Snag.rope(1, 2)),
  )

  expect decided(:belle, dressed(outfits)).outcome is :snagged(_, snag, _) and snag == wanted
}

fn weight_of(team: Team) -> Int { team.kit.outfits.sum(outfit => outfit.weight()) }

// Plays a crossing out, and checks what has to hold of any fall.
fn expect_whole_fall(take crossing: Crossing) -> Crossing {
  while not crossing.is_over() {
    before = crossing.team.garland.rope
    crossing.step()

    // Any faster, and the team would cross the whole picture in about half a second.
    expect everyone.any(runner => crossing.team.waist(runner).y - before.waist(runner).y < 14.0)
  }

  :snagged(hit, _, _) = crossing.outcome else return crossing
  expect crossing.team.tick - hit < 10 * ticks_per_second
  if weight_of(crossing.team) > 0 {
    expect headline(crossing) == "Dunked!"

    // Someone has been seen in the river for at least half a second.
    expect crossing.dunked_at.any(
      dunked => dunked is some(tick) and crossing.team.tick - tick >= 60
    )
  }

  if not crossing.team.kit.outfits.any(outfit => outfit.has(:balloons)) {
    expect crossing.dunked() == everyone
  }

  crossing
}

fn depth_of(team: Team, runner: Runner) -> F64 { team.waist(runner).y + 55.0 - water_level }

// How deep each runner's feet go, if a team that has let go is just left alone for two minutes.
fn unhurried_depths(take team: Team) -> List<F64> {
  var depths = List.filled(team_size, -F64.infinity())
  for _ in 0..120 * ticks_per_second {
    team.step([], false)
    for runner in everyone { depths[runner] = max(depths[runner], depth_of(team, runner)) }
  }

  depths
}

test "whatever is worn, those drip who'd have touched the river if we had gone on watching" (
  boat: Boat,
  pieces: [(Piece, Piece); 7],
) {
  set_time_limit(120s)
  crossing = expect_whole_fall(Crossing(boat, dressed_in(pieces)))

  // Two minutes isn't enough for the lightest teams, which the next test has.
  if crossing.is_holding_on() or weight_of(crossing.team) < 20 { return }
  for runner, depth in unhurried_depths(decided(boat, dressed_in(pieces)).team) {
    // Soles that come to rest at the very surface can go either way.
    if depth.abs() <= 5.0 or depth_of(crossing.team, runner).abs() <= 1.0 { continue }
    expect crossing.dunked().has(runner) == (depth > 0.0)
  }
}

test "a team that's only just heavier than air is dunked, and one that's just carried isn't" {
  (outfits, weight) = each(
    ("balloons+armor balloons+armor - cape - cape balloons", 0),
    ("balloons+armor balloons+armor umbrella pepper pepper - balloons", 1),
    ("balloons balloons pepper armor+pepper armor+pepper - balloons", 2),
    ("armor balloons+chicken tuba hedgehog balloons+hedgehog magnet balloons", 5),
    ("balloons balloons balloons armor armor hedgehog pepper", 9),
  )

  crossing = expect_whole_fall(Crossing(:colossus, dressed(outfits)))
  expect weight_of(crossing.team) == weight
  expect headline(crossing) == if weight > 0 { "Dunked!" } else { "Blown away!" }
  expect not crossing.dunked().any(runner => crossing.team.kit.outfits[runner].has(:balloons))
}

test "a team of 1 kg is dunked, even if its capes carry it far up after the hit" {
  kit = dressed("tuba pepper+cape pepper+chicken balloons+armor pepper+cape pepper+chicken cape")
  var crossing = Crossing(:colossus, kit)
  for _ in 0..arrival - 1 { crossing.step() }

  late =
    "umbrella balloons+cape tuba+cape balloons+armor umbrella+cape balloons+chicken magnet+cape"
  for runner, pieces in pieces_of(late) {
    for piece in pieces { crossing.change(:put_on(runner, piece)) }
  }

  crossing = expect_whole_fall(crossing)
  expect not crossing.is_holding_on() and weight_of(crossing.team) == 1
  expect not crossing.dunked().any(runner => crossing.team.kit.outfits[runner].has(:balloons))
}

test "sneezes and capes that go on long after the hit keep nobody dry" {
  kit = dressed(
    "tuba+armor pepper+armor pepper+cape pepper+armor pepper+cape pepper+armor pepper+armor"
  )
  crossing = expect_whole_fall(Crossing(:colossus, kit))
  expect crossing.dunked() == everyone

  // The chain is still going as the fall is hurried, and ends there.
  last = crossing.team.story.events.last() else panic("nothing happened")
  expect crossing.outcome is :snagged(hit, _, _)
    and 3 * ticks_per_second < last.tick - hit <= 4 * ticks_per_second + 1
}

test "a team of capes that's carried out of sight doesn't flash back through the picture" {
  var crossing = decided(:duchess, dressed("tuba+cape" + " pepper+cape".repeat(6)))
  var last_unseen = 0
  while crossing.dunked_at[3] is none {
    if crossing.team.waist(3).y < -800.0 { last_unseen = crossing.team.tick }
    crossing.step()
  }

  expect last_unseen > 0 and crossing.team.tick - last_unseen > 3 * ticks_per_second / 4
}

test "however long a chain of capes holds a team up, it's seen to come down" {
  outfits = "tuba+cape" + " pepper+cape".repeat(each(1..=5)) + each("", " cape", " cape+balloons")
  _ = expect_whole_fall(Crossing(each(Boat.all), dressed(outfits)))
}
