import ./helpers { dressed_from, played }

fn goals_won(heat: Heat, crossing: Crossing) -> List<Goal> {
  Goal.all.filter(goal => heat.is_won(goal, crossing))
}

fn wins(heat: Heat, outfits: Str) -> List<Goal> {
  goals_won(heat, played(heat.boat, dressed_from(heat.stock(), outfits)))
}

// These give away the puzzles. Each wins all of its heat's pennants without a swap.
test "every pennant can be won" {
  (heat, outfits) = each(
    (Heat.tug, "tuba armor+balloons hedgehog+umbrella balloons cape - balloons"),
    (Heat.paddler, "cape+tuba umbrella balloons umbrella umbrella armor+tuba cape"),
    (Heat.riverboat, "umbrella hedgehog chicken+magnet armor+balloons chicken+balloons armor -"),
    (Heat.dredger, "cape tuba cape+pepper chicken+pepper cape umbrella hedgehog"),
    (
      Heat.liner,
      "chicken+balloons chicken+umbrella hedgehog+tuba cape+pepper cape+balloons armor+magnet hedgehog",
    ),
  )

  expect wins(heat, outfits) == [:clear, :laden, :dare]
}

expect wins(:jumble, "armor+umbrella ".repeat(7).trim()) == [:clear, :laden]

expect wins(
  :jumble,
  "armor+umbrella hedgehog+tuba chicken+magnet cape+pepper cape+balloons armor+pepper hedgehog+magnet",
) == [:clear, :dare]

test "clearing a boat the easy way wins only the first pennant" {
  (heat, outfits) = each(
    (Heat.tug, "- - balloons balloons balloons"),
    (Heat.paddler, "- - umbrella balloons umbrella"),
    (Heat.riverboat, "- balloons umbrella - balloons"),
    (Heat.liner, "- balloons - umbrella - balloons"),
    (Heat.jumble, "- balloons balloons balloons balloons balloons"),
  )

  expect wins(heat, outfits) == [:clear]
}

test "the first team's accident ends in the river" {
  crossing = played(:puffin, Heat.tug.opening_kit())
  expect crossing.team.story.longest_chain().size == 5 and not crossing.dunked().is_empty()
  expect goals_won(:tug, crossing) == []
}

test "a piece that's put down for a moment hasn't been carried all the way" {
  outfits = "cape+umbrella tuba - balloons hedgehog armor+balloons balloons"
  var crossing = Crossing(:puffin, dressed_from(Heat.tug.stock(), outfits))
  crossing.change(:take_off(5, :suit))
  crossing.change(:put_on(5, :armor))
  while not crossing.is_over() { crossing.step() }

  expect wins(:tug, outfits).has(:laden) and not goals_won(:tug, crossing).has(:laden)
}
