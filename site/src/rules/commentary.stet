// Tells the story of a crossing in words, naming the cause of everything.
import ./boats { arrival }
import ./bridge { raising_ticks }
import ./crossing { Crossing }
import ./kit { Change, Kit }
import ./recording { Swap }
import ./snags { Snag }
import ./story { Event, Story }
import ./ticks { ticks_per_second }
import ./wardrobe { Runner, Slot, names }

pub fn list_names(runners: [Runner]) -> Text {
  last = runners.last() else return "Nobody"
  others = runners[..runners.size - 1].map(runner => names[runner])
  if others.is_empty() { names[last] } else { "{others.join(", ")} and {names[last]}" }
}

// The places in the story of what's told. A tuba plays many times, but is only mentioned once
// after the lever, and once after each swap.
pub fn news(story: Story, swaps: [Swap]) -> List<Size> {
  var places = List<Size>(), said_since_swap = Set<Text>(), swaps_made = 0
  for place, event in story.events {
    while swaps.get(swaps_made) is some(swap) and swap.tick < event.tick {
      swaps_made += 1
      said_since_swap.clear()
    }

    line = sentence(story, event)
    if said_since_swap.has(line) { continue }
    said_since_swap.add(line)
    places.push(place)
  }

  places
}

// A line of the commentary, and the place in the story of what it tells.
pub data Line { key place: Size, text: Text, is_fresh_pop: Bool }

// What the commentary shows at a tick: the last two things that `news` found, and any pop that they
// would crowd out before it could be read.
pub fn on_show(story: Story, news_places: [Size], tick: Int) -> List<Line> {
  // Every pop is told for at least a second, and names the runner whose balloons they were.
  claim every place, event in story.events {
    if event.reaction == :pop and event.tick <= tick <= event.tick + ticks_per_second {
      any line in result {
        line.place == place
          and line.is_fresh_pop
          and line.text.ends_with(" pops {names[event.signal.to]}’s balloons.")
      }
    }
  }

  latest = news_places[max(news_places.size - 2, 0)..]
  var lines = List<Line>()
  for place, event in story.events {
    is_fresh_pop = event.reaction == :pop and tick - event.tick <= ticks_per_second
    if is_fresh_pop or latest.has(place) {
      lines.push(Line { place, text: sentence(story, event), is_fresh_pop })
    }
  }

  lines
}

pub fn sentence(story: Story, event: Event) -> Text {
  who = names[event.runner()]
  cause = cause_of(story, event)
  match event.reaction {
    :oompah => "{who} blows the tuba."
    :billow => "{cause} fills {who}’s cape."
    :lunge => "{cause} tugs at {who}’s magnet."
    :collide => "{who} swings into {names[event.signal.from]}."
    :bristle => "{cause} makes {who} bristle."
    :pop => "{cause} pops {who}’s balloons."
    :sway => "{cause} blows {who}’s balloons aside."
    :ring => "{cause} bounces off {who}’s armor."
    :clang => "{cause} sets {who}’s armor clanging."
    :flip => "{cause} turns {who}’s umbrella inside out."
    :soar => "The steam lifts {who}’s umbrella."
    :spill => "{cause} scatters {who}’s pepper."
    :sneeze => "{cause} makes {who} sneeze."
    :flap => "{cause} sends {who} into a flap."
  }
}

fn cause_of(story: Story, event: Event) -> Text {
  sender = names[event.signal.from]
  if event.signal.cue == :iron { return "{sender}’s armor" }
  if event.signal.cue == :spines { return "One of {sender}’s spines" }
  match event.signal.cause.map(cause => story.events[cause].reaction) {
    some(:oompah) => "{sender}’s tuba"
    some(:sneeze) => "{sender}’s sneeze"
    some(:ring) => "The echo off {sender}"
    some(:spill) => "{sender}’s pepper"
    some(:collide) => "A bump from {sender}"
    some(:bristle) => "A quill from {sender}"
    some(:pop) => "The bang"
    some(:clang) => "The clang"
    else => sender
  }
}

// Tells of a swap that's about to be made to these outfits.
pub fn swap_sentence(kit: Kit, change: Change) -> Text {
  match change {
    :put_on(runner, piece) => match kit.outfits[runner].at(piece.slot) {
      some(worn) => "{names[runner]} trades the {worn.label} for the {piece.label} from the heap."
      none => "{names[runner]} takes the {piece.label} from the heap."
    }
    :take_off(runner, slot) => "{names[runner]} puts the {given(kit, runner, slot)} in the heap."
    :trade(one, other, slot) => match kit.outfits[other].at(slot) {
      some(worn) =>
        "{names[one]} trades the {given(kit, one, slot)} for {names[other]}’s {worn.label}."
      none => "{names[one]} hands the {given(kit, one, slot)} to {names[other]}."
    }
  }
}

fn given(kit: Kit, runner: Runner, slot: Slot) -> Str {
  kit.outfits[runner].at(slot)?.label else panic("the swap has no piece")
}

// What the boat did, or has done.
fn mishap(snag: Snag) -> Text {
  match snag {
    :body(runner) => "hit {names[runner]}"
    :rope(back, front) => "caught the rope between {names[back]} and {names[front]}"
  }
}

pub fn countdown(crossing: Crossing) -> Text {
  claim if crossing.outcome is :snagged(_, snag, _) {
    result == match snag {
      :body(runner) => "The {crossing.boat.title} has hit {names[runner]}!"
      :rope(back, front) =>
        "The {crossing.boat.title} has caught the rope between {names[back]} and {names[front]}!"
    }
  }

  boat = crossing.boat.title
  seconds = (arrival - crossing.team.tick).ceil_div(ticks_per_second)
  match crossing.outcome {
    :cleared(_) => "The {boat} is through!"
    :snagged(_, snag, _) => "The {boat} has {mishap(snag)}!"
    :undecided if seconds <= 0 => "Here she comes!"
    :undecided => "The {boat} is {seconds.with_noun("second", "seconds")} away"
  }
}

pub fn prospects(crossing: Crossing) -> Text {
  if crossing.outcome != :undecided { return "" }
  if crossing.team.tick < raising_ticks { return "Up she goes…" }
  runners = crossing.in_the_way()
  "{list_names(runners)} {if runners.size > 1 { "are" } else { "is" }} in her way."
}

pub fn headline(crossing: Crossing) -> Text {
  // A team that's knocked off is called dunked just if someone went in.
  claim (result == "Clean over!") == (crossing.outcome is :cleared(_))
  claim if crossing.outcome is :snagged(..) {
    (result == "Dunked!") == any runner: Runner { crossing.dunked_at[runner] is not none }
  }

  if crossing.outcome is :cleared(_) { return "Clean over!" }
  if crossing.dunked().is_empty() { "Blown away!" } else { "Dunked!" }
}

pub fn verdict(crossing: Crossing) -> Text {
  // The finish line tells the same story as the countdown did.
  claim if crossing.outcome is :snagged(_, snag, _) {
    result.starts_with("The {crossing.boat.title} {mishap(snag)}, so ")
  }

  :snagged(_, snag, _) =
    crossing.outcome else return "All seven cleared the {crossing.boat.title}, and finish bone dry."
  dunked = crossing.dunked()
  ending = match dunked.size {
    0 => "the team floated off. They all finish, eventually."
    1 => "{list_names(dunked)} finishes dripping ink."
    7 => "all seven finish dripping ink."
    else => "{list_names(dunked)} finish dripping ink."
  }

  "The {crossing.boat.title} {mishap(snag)}, so {ending}"
}
