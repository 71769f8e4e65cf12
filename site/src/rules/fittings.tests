import ./helpers { dressed }

test "a team that comes round again is still a change, but the same one twice running isn't" {
  var fittings = Fittings(dressed("tuba")), seen = List<Kit>()
  for team in ["tuba", "- tuba", "- tuba", "tuba", "-"] {
    fittings.wear(dressed(team), saved: fittings.to_save())
  }

  while fittings.can_undo() {
    fittings.undo()
    seen.push(fittings.worn())
  }

  expect seen == [dressed("tuba"), dressed("- tuba"), dressed("tuba")]
}

test "the saved team comes back only at the last undo, even if the first team is worn before that" {
  var fittings = Fittings(dressed("tuba"))
  fittings.wear(dressed("- tuba"), saved: dressed("cape"))
  fittings.wear(dressed("tuba"), saved: dressed("- tuba"))
  fittings.wear(dressed("-"), saved: dressed("tuba"))
  for team in ["tuba", "- tuba", "cape"] {
    fittings.undo()
    expect fittings.to_save() == dressed(team)
  }
}
