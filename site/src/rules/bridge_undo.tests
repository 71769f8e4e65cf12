import ./helpers { dressed }

test "a team that comes round again is still a change, but the same one twice running isn't" {
  var history = BridgeUndo(dressed("tuba")), seen = List<Kit>()
  for team in ["tuba", "- tuba", "- tuba", "tuba", "-"] {
    history.wear(dressed(team), saved: history.to_save())
  }

  while history.can_undo() {
    history.undo()
    seen.push(history.worn())
  }

  expect seen == [dressed("tuba"), dressed("- tuba"), dressed("tuba")]
}

test "the saved team comes back only at the last undo, even if the first team is worn before that" {
  var history = BridgeUndo(dressed("tuba"))
  history.wear(dressed("- tuba"), saved: dressed("cape"))
  history.wear(dressed("tuba"), saved: dressed("- tuba"))
  history.wear(dressed("-"), saved: dressed("tuba"))
  for team in ["tuba", "- tuba", "cape"] {
    history.undo()
    expect history.to_save() == dressed(team)
  }
}
