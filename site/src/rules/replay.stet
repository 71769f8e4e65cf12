// A crossing that can be looked at in any order.
import ./recording { Recording, is_moment_of }
import ./ticks { ticks_per_second }

// A crossing can't be run backward, so a moment is played to from the last still before it.
const still_ticks = ticks_per_second / 2

pub type Replay { pub readonly whole: Recording, stills: List<Recording> }
  claim @stills.size == @whole.tick() / still_ticks + 1
  claim every place, still in @stills {
    is_moment_of(still, @whole) and still.tick() == place * still_ticks
  }

pub fn Replay.new(take whole: Recording) -> Replay {
  claim identical(result.whole, old whole)

  var moment = whole.first_moment(), stills: List<Recording> = [moment]
  while moment.tick() < whole.tick() {
    moment.follow(whole)
    if moment.tick() % still_ticks == 0 { stills.push(moment) }
  }

  Replay { whole, stills }
}

pub fn Replay.last_tick(self) -> Int { @whole.tick() }

pub fn Replay.at(self, tick: Int) -> Recording {
  require 0 <= tick <= @last_tick()
  claim is_moment_of(result, @whole) and result.tick() == tick

  // Nothing that came later is in it.
  claim every event in result.crossing.team.story.events { event.tick <= tick }
  claim every swap in @whole.swaps { result.swaps.has(swap) == (swap.tick <= tick) }

  var moment = copy @stills[tick / still_ticks]
  while moment.tick() < tick { moment.follow(@whole) }

  moment
}
