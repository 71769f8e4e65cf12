import ./boats { arrival }
import ./helpers { dressed, dressed_from }

test "swaps are recorded at their own ticks, in the order that they were made" {
  var recording = Recording(:puffin, dressed("tuba"))
  recording.change(:trade(0, 1, :prop))
  for _ in 0..5 { recording.step() }

  recording.change(:put_on(2, :cape))
  recording.change(:take_off(1, :prop))
  expect recording.swaps == [
    Swap { tick: 0, change: :trade(0, 1, :prop) },
    Swap { tick: 5, change: :put_on(2, :cape) },
    Swap { tick: 5, change: :take_off(1, :prop) },
  ]
  expect recording.starting_kit == dressed("tuba")
    and recording.crossing.team.kit == dressed("- - cape")
}

test "nothing is recorded for a piece that isn't there, or that's traded for its like" {
  change = each(
    Change.put_on(2, :cape),
    Change.put_on(0, :tuba),
    Change.take_off(0, :suit),
    Change.trade(0, 0, :prop),
    Change.trade(0, 1, :prop),
    Change.trade(2, 0, :prop),
  )

  before = Recording(:puffin, dressed_from([:tuba, :tuba, :tuba], "tuba tuba"))
  var recording = copy before
  recording.change(change)
  expect recording == before
}

test "a swap is recorded up to the tick before the hit, and no later" {
  (tick, count) = each((arrival - 1, 1), (arrival, 0))
  var recording = Recording(:puffin, dressed("-"))
  for _ in 0..tick { recording.step() }

  recording.change(:put_on(0, :cape))
  expect recording.swaps.size == count and recording.crossing.swap_count == count
}
