import ./helpers { dressed }

test "a team that comes round again is still a change, but the same one twice running isn't" {
  var fittings = Fittings(dressed("tuba")), seen = List<Kit>()
  for team in ["tuba", "- tuba", "- tuba", "tuba", "-"] { fittings.wear(dressed(team)) }

  while fittings.can_undo() {
    fittings.undo()
    seen.push(fittings.worn())
  }

  expect seen == [dressed("tuba"), dressed("- tuba"), dressed("tuba")]
}
