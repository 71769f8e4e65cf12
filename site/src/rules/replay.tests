import ./boats { Boat, arrival }
import ./crossing { Crossing }
import ./heats { Goal, Heat }
import ./helpers { dressed, dressed_in, recorded }
import ./kit { Change, Kit }
import ./recording { Swap }
import ./wardrobe { Piece }

// Swaps come in bunches, at the lever, on and beside a still, on a beat, and round the boat's
// arrival.
const busy_ticks: List<Int> = [
  0,
  1,
  59,
  60,
  61,
  540,
  593,
  840,
  1234,
  arrival - 1,
  arrival,
  arrival + 69,
]

fn spread_out(changes: [(u8, Change)]) -> List<Swap> {
  changes
    .map(((when, change)) => Swap { tick: busy_ticks[Int(when) % busy_ticks.size], change })
    .sorted_by(swap => swap.tick)
}

// A crossing at every tick, as it's played with no recording. A player can't hand over a piece
// that isn't there.
fn seen_live(boat: Boat, kit: Kit, swaps: [Swap]) -> List<Crossing> {
  var crossing = Crossing(boat, kit), seen = List<Crossing>()
  loop {
    for swap in swaps.filter(swap => swap.tick == crossing.team.tick) {
      is_empty_handed =
        swap.change is :trade(giver, _, slot) and crossing.team.kit.outfits[giver].at(slot) is none
      if not is_empty_handed { crossing.change(swap.change) }
    }

    seen.push(crossing)
    if crossing.is_over() { return seen }
    crossing.step()
  }
}

test "a replay shows what was seen live, whether it's played or jumped about in" (
  boat: Boat,
  pieces: [(Piece, Piece); 7],
  changes: List<(u8, Change)>,
) {
  set_time_limit(120s)
  (kit, swaps) = (dressed_in(pieces), spread_out(changes))
  seen = seen_live(boat, kit, swaps)
  replay = Replay(recorded(boat, kit, swaps))
  expect replay.last_tick() == seen.size - 1
  var playing = replay.at(0)
  for crossing in seen {
    expect playing.crossing == crossing
    playing.follow(replay.whole)
  }

  expect playing == replay.whole
  for tick in reverse busy_ticks + [replay.last_tick()] {
    expect replay.at(tick).crossing == seen[tick]
  }
}

test "a crossing that's taken over ends as if its swaps had all been made from the lever" (
  heat: Heat,
  first: List<(u8, Change)>,
  second: List<(u8, Change)>,
  when: u8,
) {
  set_time_limit(120s)
  tick = busy_ticks[Int(when) % busy_ticks.size]
  kept = spread_out(first).filter(swap => swap.tick <= tick)
  added = spread_out(second).filter(swap => swap.tick >= tick)
  var taken = Replay(recorded(heat.boat, heat.opening_kit(), spread_out(first))).at(tick)
  helpers.play_out(edit taken, added)
  expect taken.crossing == seen_live(heat.boat, heat.opening_kit(), kept + added).last()
  expect Replay(taken).at(taken.tick()) == taken
}

test "a swap or a piece in the heap costs a pennant if it's kept, and not if it's dropped" {
  (tick, is_won) = each((1199, true), (1200, false), (1800, false))
  kit = dressed(List.filled(7, "umbrella+armor").join(" "))
  swaps = [Change.take_off(0, :prop), Change.put_on(0, :umbrella)].map(change => Swap {
    tick: 1200,
    change,
  })

  var taken = Replay(recorded(:colossus, kit, swaps)).at(tick)
  helpers.play_out(edit taken, [])
  expect Heat.jumble.is_won(:clear, taken.crossing)
  expect Heat.jumble.is_won(:laden, taken.crossing) == is_won

  laden = helpers.dressed_from([:umbrella], "umbrella")
  expect Replay(recorded(:puffin, laden, swaps)).at(tick).crossing.has_carried_all == is_won
}
