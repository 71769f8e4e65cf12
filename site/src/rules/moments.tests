import ./heats { Heat }
import ./helpers { dressed, recorded, rescue, swaps_at }
import ./kit { Change }
import ./recording { Swap }

fn opening(swaps: [Swap]) -> Replay { Replay(recorded(:puffin, Heat.tug.opening_kit(), swaps)) }

test "the stops go through the opening chain, and back again" {
  whole = opening([]).whole
  stops = [0, 540, 588, 593, 605, 659, 840]
  for i in 1..stops.size {
    expect after(whole, stops[i - 1]) == stops[i] and before(whole, stops[i]) == stops[i - 1]
  }

  expect (before(whole, 0), before(whole, 600), after(whole, 600)) == (0, 593, 605)
  expect before(whole, whole.tick()) == 2555
  expect after(whole, 2555) == whole.tick() and after(whole, whole.tick()) == whole.tick()
}

test "a swap is a stop, and so is the boat's getting through" {
  replay = Replay(
    recorded(:puffin, dressed("- - balloons balloons balloons"), swaps_at(7, [:put_on(0, :pepper)]))
  )
  expect marks(replay.whole) == [Mark { tick: 7, kind: :swap }, Mark { tick: 2625, kind: :outcome }]
  expect (after(replay.whole, 0), after(replay.whole, 7)) == (7, 2625)
  expect words_for(replay, 2625) == ["The Puffin is through!"] and words_for(replay, 2626) == []
  expect words_for(replay, replay.last_tick()) == ["The crossing is over."]
}

test "a moment tells of its reactions, even repeats, and then of its swaps in order" {
  expect words_for(opening(rescue), 840) == [
    "Bert blows the tuba.",
    "Dev puts the hedgehog suit in the heap.",
    "Cleo takes the balloons from the heap.",
    "Edie takes the balloons from the heap.",
  ]
}

test "each swap is told from the outfits that the one before it left" {
  swaps = swaps_at(0, [:trade(1, 0, :prop), :trade(0, 4, :prop), :put_on(4, :umbrella)])
  expect words_for(opening(swaps), 0) == [
    "The lever is pulled.",
    "Bert hands the tuba to Ada.",
    "Ada trades the tuba for Edie’s balloons.",
    "Edie trades the tuba for the umbrella from the heap.",
  ]
}

test "balloons that have just popped aren't said to be traded" {
  expect words_for(opening(swaps_at(659, [:put_on(4, :umbrella)])), 659)
    == ["A quill from Dev pops Edie’s balloons.", "Edie takes the umbrella from the heap."]
}

test "the hit is told as the countdown tells it" {
  replay = opening([])
  expect words_for(replay, 2555) == ["The Puffin has hit Dev!"]
}

test "going by Next tells of every reaction, every swap and the outcome, once each" (
  heat: Heat,
  changes: List<(u8, Change)>,
) {
  set_time_limit(120s)
  swaps = changes.map(((when, change)) => Swap { tick: Int(when) % 8 * 60 + 480, change })
  replay = Replay(recorded(heat.boat, heat.opening_kit(), swaps))
  var tick = 0, told = words_for(replay, 0).size
  while tick < replay.last_tick() {
    tick = after(replay.whole, tick)
    told += words_for(replay, tick).size
  }

  // The other three are the lever, the outcome and the end.
  crossing = replay.whole.crossing
  expect told == crossing.team.story.events.size + crossing.swap_count + 3
}
