import ./helpers { dressed }

fn after_ticks(outfits: Str, ticks: Int, in_steam: [Runner] = []) -> Team {
  var team = Team(dressed(outfits))
  for _ in 0..ticks { team.step(in_steam, true) }

  team
}

// What happens on the first beat, by race number.
fn first_round(outfits: Str) -> Text {
  story = after_ticks(outfits, first_beat + beat_ticks - 1).story
  story.events.map(event => "{event.runner() + 1} {event.reaction.name}").join(", ")
}

test "a tuba fills a cape, which swings into a hedgehog, who pops the knight's balloons" {
  behind = each(0..=3)
  team = after_ticks("- ".repeat(behind) + "tuba cape hedgehog armor+balloons", first_beat + 250)
  chain = team.story.longest_chain()
  expect chain.map(event => event.reaction) == [:oompah, :billow, :collide, :bristle, :pop]
  expect chain.map(event => event.runner() - behind) == [0, 1, 1, 2, 3]
}

test "the knight drops once the balloons have burst" {
  outfits = "tuba cape hedgehog armor+balloons"
  before = after_ticks(outfits, first_beat)
  after = after_ticks(outfits, first_beat + beat_ticks)
  expect not after.kit.outfits[3].has(:balloons)
  expect after.waist(3).y > before.waist(3).y + 40.0
}

// The chain stops wherever a link is missing.
expect first_round("- - cape hedgehog armor+balloons") == ""
expect first_round("- tuba - hedgehog armor+balloons") == "2 oompah"
expect first_round("- tuba cape - armor+balloons") == "2 oompah, 3 billow, 3 collide"

// A tuba only blows forward, and only at the next runner.
expect first_round("- cape tuba - cape") == "3 oompah"
expect first_round("- - - - - cape tuba") == "7 oompah"

// Armor sends a gust back, but two knights don't play tennis with it for ever.
expect first_round("- - tuba+cape armor") == "3 oompah, 4 ring, 3 billow, 3 collide"
expect first_round("- - tuba+armor armor") == "3 oompah, 4 ring, 3 ring"

expect first_round("tuba pepper - umbrella") == "1 oompah, 2 spill, 3 sneeze, 4 flip"
expect first_round("- chicken armor magnet") == "4 lunge, 4 collide, 3 clang, 2 flap"
expect first_round("- magnet hedgehog+balloons armor") == "2 lunge, 2 collide, 3 bristle, 3 pop"
expect first_round("magnet - - armor") == ""
expect first_round("tuba balloons") == "1 oompah, 2 sway"

test "a full cape, a flapping chicken and an umbrella in steam each lift their runner" {
  (idle, busy) = each(
    ("- - - cape", "- - tuba cape"),
    ("- - armor chicken", "- magnet armor chicken"),
    ("- - tuba umbrella", "- - - umbrella"),
  )

  ticks = first_beat + beat_ticks + 240
  expect after_ticks(busy, ticks, in_steam: [3]).waist(3).y
    < after_ticks(idle, ticks, in_steam: [3]).waist(3).y - 40.0
}

test "balloons that are blown against a hedgehog burst on the spines" {
  team = after_ticks("- - tuba armor+balloons hedgehog", first_beat + beat_ticks - 1)
  expect team.story.events.map(event => event.reaction) == [:oompah, :sway, :ring, :pop]
  expect team.story.events[3].signal.cue == :spines
  expect not team.kit.outfits[3].has(:balloons)
}

test "spines only pop balloons that are drawn against them" {
  var team = Team(dressed("- - tuba armor+balloons hedgehog")), gap = 0.0
  while team.kit.outfits[3].has(:balloons) and team.tick < first_beat + beat_ticks {
    gap = (team.waist(3) + team.bunch_offset(3) - team.waist(4) - spines_middle).length()
    team.step([], true)
  }

  expect not team.kit.outfits[3].has(:balloons) and 75.0 < gap < 81.0
}

test "a fresh bunch bursts while the last bang is still ringing" {
  // Bert hangs below Cleo, so any balloons that he's handed are against her spines.
  var team = after_ticks("- - balloons+hedgehog balloons", first_beat + 2 * beat_ticks)
  for bunches in 1..=2 {
    team.change(:put_on(1, :balloons))
    team.step([], true)
    expect team.kit.burst_bunches == bunches
  }
}

test "a hedgehog who bristles sends a quill to each side, and one overhead" {
  var team = Team(dressed("- tuba pepper hedgehog"))
  while team.doing(3, :bristle) is none { team.step([], true) }

  expect team.in_flight.filter(signal => signal.cue == :quill).map(signal => signal.to) == [2, 3, 4]
}

test "a magnet goes for the nearer knight, or for the one in front if they're as near" {
  (outfits, knight) = each(("- - armor magnet - armor", 2), ("- - armor magnet armor", 4))
  expect after_ticks(outfits, first_beat + 60).story.events[0].signal.from == knight
}

test "an umbrella that's blown inside out loses the lift that it had" {
  soaring = after_ticks("- - tuba umbrella", first_beat + 47, in_steam: [3])
  flipped = after_ticks("- - tuba umbrella", first_beat + 48, in_steam: [3])
  expect soaring.load(3).force.y < 0.0 and flipped.load(3).force.y == 63.0
}

test "of chains that are equally long, the first is the one that's told" {
  story = after_ticks("tuba umbrella - - tuba balloons", first_beat + 2 * beat_ticks).story
  expect story.longest_chain().map(event => (event.tick - first_beat, event.reaction))
    == [(0, Reaction.oompah), (48, Reaction.flip)]
}

test "a cape that's put on after the gust has gone hangs limp" {
  var team = after_ticks("- tuba cape", first_beat + 100)
  expect team.doing(2, :billow) is not none
  team.change(:take_off(2, :suit))
  for _ in 0..100 { team.step([], true) }

  team.change(:put_on(2, :cape))
  expect team.doing(2, :billow) is none and team.load(2).force.y == 65.0
}

test "fresh balloons aren't blown onto the spines by the gust that burst the last bunch" {
  var team = Team(dressed("- - tuba armor+balloons hedgehog"))
  while team.kit.burst_bunches == 0 { team.step([], true) }

  // The burst is drawn where the bunch had been blown to.
  expect team.bunch_offset(3).x > upright_bunch.x + 20.0
  team.change(:put_on(3, :balloons))
  while team.tick < first_beat + beat_ticks { team.step([], true) }

  expect team.kit.burst_bunches == 1
}
