import ./boats { arrival, passing_ticks }
import ./helpers { dressed_from, played }
import ./kit { Change }

fn goals_won(heat: Heat, crossing: Crossing) -> List<Goal> {
  Goal.all.filter(goal => heat.is_won(goal, crossing))
}

fn wins(heat: Heat, outfits: Str) -> List<Goal> {
  goals_won(heat, played(heat.boat, dressed_from(heat.stock(), outfits)))
}

// These give away the puzzles. Each wins all of its heat's pennants without a swap.
test "every pennant can be won" {
  (heat, outfits) = each(
    (Heat.tug, "tuba armor+balloons hedgehog+umbrella balloons cape - balloons"),
    (Heat.paddler, "cape+tuba umbrella balloons umbrella umbrella armor+tuba cape"),
    (Heat.riverboat, "umbrella hedgehog chicken+magnet armor+balloons chicken+balloons armor -"),
    (Heat.dredger, "cape tuba cape+pepper chicken+pepper cape umbrella hedgehog"),
    (
      Heat.liner,
      "chicken+balloons chicken+umbrella hedgehog+tuba cape+pepper cape+balloons armor+magnet hedgehog",
    ),
  )

  expect wins(heat, outfits) == [:clear, :laden, :dare]
}

expect wins(:jumble, "armor+umbrella ".repeat(7).trim()) == [:clear, :laden]

expect wins(
  :jumble,
  "armor+umbrella hedgehog+tuba chicken+magnet cape+pepper cape+balloons armor+pepper hedgehog+magnet",
) == [:clear, :dare]

test "clearing a boat the easy way wins only the first pennant" {
  (heat, outfits) = each(
    (Heat.tug, "- - balloons balloons balloons"),
    (Heat.paddler, "- - umbrella balloons umbrella"),
    (Heat.riverboat, "- balloons umbrella - balloons"),
    (Heat.liner, "- balloons - umbrella - balloons"),
    (Heat.jumble, "- balloons balloons balloons balloons balloons"),
  )

  expect wins(heat, outfits) == [:clear]
}

test "the first team's accident ends in the river" {
  crossing = played(:puffin, Heat.tug.opening_kit())
  expect crossing.team.story.longest_chain().size == 5 and not crossing.dunked().is_empty()
  expect goals_won(:tug, crossing) == []
}

test "a piece that's put down for a moment hasn't been carried all the way" {
  outfits = "cape+umbrella tuba - balloons hedgehog armor+balloons balloons"
  var crossing = Crossing(:puffin, dressed_from(Heat.tug.stock(), outfits))
  crossing.change(:take_off(5, :suit))
  crossing.change(:put_on(5, :armor))
  while not crossing.is_over() { crossing.step() }

  expect wins(:tug, outfits).has(:laden) and not goals_won(:tug, crossing).has(:laden)
}

// Plays a heat out, making some changes this many ticks before the boat is through.
fn played_with(heat: Heat, outfits: Str, changes: [Change], early: Int = 1) -> Crossing {
  var crossing = Crossing(heat.boat, dressed_from(heat.stock(), outfits))
  for _ in 0..arrival + passing_ticks - early { crossing.step() }

  for change in changes { crossing.change(change) }

  while not crossing.is_over() { crossing.step() }

  crossing
}

fn has_seen(crossing: Crossing, reaction: Reaction) -> Bool {
  crossing.team.story.events.any(event => event.reaction == reaction)
}

test "a chain that's one short doesn't win, and one that's just long enough does" {
  (heat, outfits, links, is_won) = each(
    (Heat.liner, "- umbrella tuba cape pepper balloons cape", 6, false),
    (Heat.liner, "- umbrella tuba cape pepper balloons armor", 7, true),
    (Heat.jumble, "- umbrella tuba cape pepper balloons armor", 7, false),
    (Heat.jumble, "- balloons tuba cape pepper umbrella+cape armor", 10, true),
  )

  crossing = played_with(heat, outfits, [])
  expect crossing.team.story.longest_chain().size == links
  expect heat.is_won(:clear, crossing) and heat.is_won(:dare, crossing) == is_won
}

test "a chain whose last link comes after the boat is through doesn't win" {
  outfits = "- balloons - cape+balloons pepper balloons+cape armor"
  crossing = played_with(:jumble, outfits, [:put_on(2, :tuba)], early: 290)
  chain = crossing.team.story.longest_chain()
  expect chain.size == 10 and chain[8].tick <= arrival + passing_ticks < chain[9].tick
  expect goals_won(:jumble, crossing) == [:clear]
}

test "a pop, a flip or a sneeze that comes after the boat is through doesn't win" {
  (heat, outfits, last_piece, reaction) = each(
    (
      Heat.tug,
      "- cape hedgehog balloons+armor balloons balloons",
      Change.put_on(0, :tuba),
      Reaction.pop,
    ),
    (Heat.paddler, "- umbrella umbrella - umbrella", Change.put_on(0, :tuba), Reaction.flip),
    (
      Heat.dredger,
      "- umbrella tuba cape chicken - cape",
      Change.put_on(4, :pepper),
      Reaction.sneeze,
    ),
  )

  late = played_with(heat, outfits, [last_piece])
  expect has_seen(late, reaction) and goals_won(heat, late) == [:clear]

  // The same piece wins if it's worn from the start.
  in_time = played_with(heat, outfits, [last_piece], early: arrival + passing_ticks)
  expect goals_won(heat, in_time) == [:clear, :dare]
}

test "a pop at the very tick that the boat is through still wins" {
  crossing = played_with(:tug, "- - balloons+hedgehog balloons", [:put_on(1, :balloons)])
  expect crossing.team.story.events.map(event => event.tick) == [arrival + passing_ticks]
  expect goals_won(:tug, crossing) == [:clear, :dare]
}

test "a reaction that's only like the one that was dared doesn't win" {
  (heat, outfits, reaction) = each(
    (Heat.tug, "- - tuba balloons umbrella", Reaction.sway),
    (Heat.tug, "umbrella balloons - balloons tuba+armor cape hedgehog", Reaction.bristle),
    (Heat.paddler, "- cape - balloons umbrella", Reaction.soar),
    // The tuba fills Bert's cape, and Cleo's sneeze fills nobody's.
    (Heat.dredger, "tuba pepper+cape umbrella", Reaction.billow),
    (Heat.dredger, "tuba pepper+cape umbrella", Reaction.sneeze),
  )

  crossing = played_with(heat, outfits, [])
  expect has_seen(crossing, reaction) and goals_won(heat, crossing) == [:clear]
}

test "one chicken that flaps again and again isn't two, nor is one that has come down" {
  (outfits, flappers) = each(
    ("- magnet+chicken armor balloons - umbrella armor", 1),
    ("balloons+chicken umbrella+hedgehog magnet chicken armor balloons armor", 2),
  )

  crossing = played_with(:riverboat, outfits, [])
  flaps = crossing.team.story.events.filter(event => event.reaction == :flap)
  expect flaps.size > 2 and Set.of(flaps.map(event => event.runner())).size == flappers
  expect Heat.riverboat.is_won(:clear, crossing) and not Heat.riverboat.is_won(:dare, crossing)
}

test "a chicken that loses its suit in midflap isn't flying" {
  outfits = "balloons umbrella - balloons chicken armor magnet+chicken"
  change = each(Change.take_off(4, :suit), Change.trade(6, 0, :suit))
  expect wins(:riverboat, outfits) == [:clear, :dare]
  expect goals_won(:riverboat, played_with(:riverboat, outfits, [change])) == [:clear]
}

test "a chicken suit that's put back on in midflap doesn't win without a new fright" {
  outfits = "balloons umbrella - balloons chicken armor magnet+chicken"
  crossing = played_with(:riverboat, outfits, [:take_off(4, :suit), :put_on(4, :chicken)])
  expect goals_won(:riverboat, crossing) == [:clear]
}

test "the heap isn't carried if one piece is left in it, picked up late or dropped at the end" {
  (first, changes): (Str, List<Change>) = each(
    ("umbrella", []),
    ("umbrella", [:put_on(0, :cape)]),
    ("cape+umbrella", [:take_off(0, :suit)]),
  )

  outfits = "{first} tuba - balloons hedgehog armor+balloons balloons"
  expect goals_won(:tug, played_with(:tug, outfits, changes)).has(:clear)
  expect not goals_won(:tug, played_with(:tug, outfits, changes)).has(:laden)
}

test "a piece that's passed from one runner to another is still carried" {
  outfits = "cape+umbrella tuba - balloons hedgehog armor+balloons balloons"
  expect goals_won(:tug, played_with(:tug, outfits, [:trade(0, 2, :suit)])).has(:laden)
}

test "seven knights don't win with one fewer, with balloons, or with a swap that's undone" {
  six = "armor+umbrella ".repeat(6)
  expect wins(:jumble, six + "armor") == [:clear, :laden]
  expect wins(:jumble, six + "umbrella") == [:clear]
  expect wins(:jumble, six + "armor+balloons") == [:clear]
  undone = played_with(:jumble, six + "armor", [:trade(5, 6, :prop), :trade(5, 6, :prop)])
  expect goals_won(:jumble, undone) == [:clear]
}
