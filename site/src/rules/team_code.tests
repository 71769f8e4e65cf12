import ./helpers { plenty }
import ./kit { Change }

test "any team reads back as it was written" (changes: List<Change>) {
  var kit = Kit(plenty())
  for change in changes { kit.apply(change) }

  expect dress(plenty(), write(kit)) == kit
}

expect write(dress([:tuba, :cape], "tuba.jetpack-tuba-balloons-----cape")) == "tuba------"
