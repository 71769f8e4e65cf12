// The moments of a crossing at which something happened, and what's said of them.
import ./commentary
import ./kit { Kit }
import ./recording { Recording }
import ./replay { Replay }

pub type Kind = reaction | swap | outcome
pub data Mark { tick: Int, kind: Kind }

// There's a mark for each thing that happened, so some share a tick.
pub fn marks(whole: Recording) -> List<Mark> {
  reactions =
    whole.crossing.team.story.events.map(event => Mark { tick: event.tick, kind: :reaction })
  swaps = whole.swaps.map(swap => Mark { tick: swap.tick, kind: :swap })
  match whole.crossing.outcome {
    :undecided => reactions + swaps
    :cleared(tick) | :snagged(tick, _, _) => reactions + swaps + [Mark { tick, kind: :outcome }]
  }
}

spec fn is_eventful(whole: Recording, tick: Int) -> Bool {
  whole.crossing.team.story.events.any(event => event.tick == tick)
    or whole.swaps.any(swap => swap.tick == tick)
    or match whole.crossing.outcome {
      :undecided => false
      :cleared(decided) | :snagged(decided, _, _) => decided == tick
    }
}

// The nearest earlier moment at which something happened, or else the start.
pub fn before(whole: Recording, tick: Int) -> Int {
  claim result == 0 or (result < tick and is_eventful(whole, result))
  claim every skipped in result + 1..tick { not is_eventful(whole, skipped) }

  marks(whole).map(mark => mark.tick).filter(marked => marked < tick).max() else 0
}

// The nearest later one, or else the end.
pub fn after(whole: Recording, tick: Int) -> Int {
  claim result == whole.tick() or (result > tick and is_eventful(whole, result))
  claim every skipped in tick + 1..result { not is_eventful(whole, skipped) }

  marks(whole).map(mark => mark.tick).filter(marked => marked > tick).min() else whole.tick()
}

// All that happened at a moment, in order. Unlike the commentary, this leaves out no repeat.
pub fn words_for(replay: Replay, tick: Int) -> List<Text> {
  crossing = replay.whole.crossing
  story = crossing.team.story
  var lines = List<Text>()
  if tick == 0 { lines.push("The lever is pulled.") }
  for event in story.events {
    if event.tick == tick { lines.push(commentary.sentence(story, event)) }
  }

  lines.append(swap_words(replay, tick))
  if marks(replay.whole).has(Mark { tick, kind: :outcome }) {
    lines.push(commentary.countdown(crossing))
  }

  if tick == replay.last_tick() { lines.push("The crossing is over.") }
  lines
}

// A swap doesn't name all of its pieces, so this follows the outfits from one to the next.
fn swap_words(replay: Replay, tick: Int) -> List<Text> {
  swaps = replay.whole.swaps.filter(swap => swap.tick == tick)
  if swaps.is_empty() { return [] }
  var kit = kit_before_swaps(replay, tick), lines = List<Text>()
  for swap in swaps {
    lines.push(commentary.swap_sentence(kit, swap.change))
    kit.apply(swap.change)
  }

  lines
}

// Balloons may have popped earlier in the same tick.
fn kit_before_swaps(replay: Replay, tick: Int) -> Kit {
  if tick == 0 { return replay.whole.starting_kit }
  var moment = replay.at(tick - 1)
  moment.step()
  moment.crossing.team.kit
}
