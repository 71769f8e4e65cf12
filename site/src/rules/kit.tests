test "a knight can hold balloons, and they hold the knight up" {
  var kit = Kit([:armor, :balloons])
  kit.put_on(3, :armor)
  expect kit.outfits[3].weight() == 130 and not kit.is_heap_empty()
  kit.put_on(3, :balloons)
  expect kit.outfits[3].weight() == -60 and kit.is_heap_empty()
}

test "the only tuba can't be given out twice" {
  var kit = Kit([:tuba])
  kit.put_on(0, :tuba)
  kit.put_on(1, :tuba)
  expect kit.outfits[0].has(:tuba) and kit.outfits[1] == Outfit {}
}

test "a piece that's replaced goes back to the heap, but burst balloons don't" {
  var kit = Kit([:tuba, :balloons])
  kit.put_on(2, :tuba)
  kit.put_on(2, :balloons)
  kit.burst_balloons(2)
  expect kit.in_heap(:tuba) == 1 and kit.in_heap(:balloons) == 0
}

test "swapping props leaves the suits where they are" {
  var kit = Kit([:tuba, :cape, :umbrella])
  kit.apply(:put_on(0, :tuba))
  kit.apply(:put_on(0, :cape))
  kit.apply(:put_on(6, :umbrella))
  kit.apply(:trade(0, 6, :prop))
  expect kit.outfits[0] == Outfit { suit: :cape, prop: :umbrella }
  expect kit.outfits[6] == Outfit { prop: :tuba }
}
