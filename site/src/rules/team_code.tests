import ./helpers { plenty }
import ./kit { Change }

test "any team reads back as it was written" (changes: List<Change>) {
  var kit = Kit(plenty())
  for change in changes { kit.apply(change) }

  expect read_forgiving(plenty(), write(kit)) == kit
  expect read_exact(plenty(), write(kit)) == kit
}

expect write(read_forgiving([:tuba, :cape], "tuba.jetpack-tuba-balloons-----cape")) == "tuba------"

test "a code that's damaged, or asks for more than there is, isn't read" {
  code = each("", "tuba", "tuba-------", "jetpack------", "tuba-tuba-----", "tuba.tuba------")
  expect read_exact([:tuba, :cape], code) is none
}
