// All that the costumes have done so far, and what caused each thing.
import ./reactions { Cue, Reaction, sends, sets_off }
import ./wardrobe { Runner }

// A cue on its way between two runners. `cause` is the place in the story of the event that sent
// it, or none if it starts a chain, as a tuba player's breath does.
pub data Signal { cue: Cue, from: Runner, to: Runner, sent: Int, cause: Size? = none }
  where -2 <= to - from <= 2

pub data Event { tick: Int, reaction: Reaction, signal: Signal }

pub fn Event.runner(self) -> Runner { @signal.to }

// Which way a reaction is aimed: 1 is toward the front of the team, and -1 toward the back. Most
// go on the way that their cue was going, but a few turn on whoever it came from.
pub fn Event.heading(self) -> Int {
  onward = if @signal.to < @signal.from { -1 } else { 1 }
  if @reaction is :ring | :lunge | :collide { -onward } else { onward }
}

pub type Story { pub readonly events: List<Event> }
  // Every reaction has a cause, which is of a kind that sets it off, and had time to get there.
  claim every event in @events {
    sets_off(event.signal.cue, event.reaction)
      and event.signal.sent + event.signal.cue.travel <= event.tick
  }
  // That cue either starts a chain, or came from a reaction that's earlier in the story.
  claim every place, event in @events {
    has_source(event.signal, @events) and if event.signal.cause is some(cause) { cause < place }
  }

// A cue comes from a breath, armor, steam or spines, or else from one of these events, which is of
// a kind that sends it, and happened to the right runner. A swing takes a while to meet a neighbor,
// and then comes back to the one who swung.
pub spec fn has_source(signal: Signal, events: [Event]) -> Bool {
  place = signal.cause else return signal.cue is :breath | :iron | :steam | :spines
  cause = events.get(place) else return false
  sends(cause.reaction, signal.cue)
    and if signal.cue == :swing {
      cause.runner() == signal.to and cause.tick <= signal.sent
    } else {
      cause.runner() == signal.from and cause.tick == signal.sent
    }
}

pub fn Story.new() -> Story { Story { events: [] } }

// Returns the event's place in the story.
pub fn Story.record(edit self, event: Event) -> Size {
  proved require sets_off(event.signal.cue, event.reaction)
  proved require event.signal.sent + event.signal.cue.travel <= event.tick
  proved require has_source(event.signal, @events)
  claim @events == old @events + [event] and result == old @events.size

  @events.push(event)
  @events.size - 1
}

// The event in which a runner began this reaction, if it's still going on.
pub fn Story.ongoing(self, runner: Runner, reaction: Reaction, tick: Int) -> Event? {
  claim if result is some(event) {
    @events.has(event) and event.runner() == runner and event.reaction == reaction
  }

  for event in reverse @events {
    if tick - event.tick >= reaction.lasts { break }
    if event.reaction == reaction and event.runner() == runner { return event }
  }

  none
}

// The events that led to this one, from the first of them to the event itself.
pub fn Story.chain_to(self, event: Event) -> List<Event> {
  // No chain goes round for ever. It starts with no cause, and each link is the cause of the next.
  claim terminates
  claim result.size > 0 and result[0].signal.cause is none and result[result.size - 1] == event
  claim every i in 1..result.size { @is_cause_of(result[i - 1], result[i]) }

  var chain: List<Event> = [event]
  while chain[chain.size - 1].signal.cause is some(cause) {
    decreases if chain[chain.size - 1].signal.cause is some(place) { place + 1 } else { 0 }

    chain.push(@events[cause])
  }

  chain.reversed()
}

spec fn Story.is_cause_of(self, cause: Event, effect: Event) -> Bool {
  effect.signal.cause is some(place) and @events.get(place) == cause
}

// The earliest of the longest chains.
pub fn Story.longest_chain(self) -> List<Event> {
  var longest = List<Event>()
  for event in @events {
    chain = @chain_to(event)
    if chain.size > longest.size { longest = chain }
  }

  longest
}
