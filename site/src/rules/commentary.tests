import ./boats { Boat }
import ./helpers { dressed, dressed_in, played, recorded }
import ./recording { Recording }
import ./wardrobe { Piece }

fn news_of(outfits: Str) -> List<Text> {
  story = played(:puffin, dressed(outfits)).team.story
  news(story, []).map(place => sentence(story, story.events[place]))
}

expect list_names([]) == "Nobody" and list_names([6]) == "Gus"
expect list_names([0, 2, 3]) == "Ada, Cleo and Dev"

test "each line of the news names its cause, and is told once" {
  expect news_of("- tuba cape hedgehog armor+balloons chicken") == [
    "Bert blows the tuba.",
    "Bert’s tuba fills Cleo’s cape.",
    "Cleo swings into Dev.",
    "A bump from Cleo makes Dev bristle.",
    "A quill from Dev pops Edie’s balloons.",
    "The bang sends Finn into a flap.",
  ]

  expect news_of("tuba pepper umbrella armor") == [
    "Ada blows the tuba.",
    "Ada’s tuba scatters Bert’s pepper.",
    "Bert’s pepper makes Cleo sneeze.",
    "Cleo’s sneeze bounces off Dev’s armor.",
    "The echo off Dev turns Cleo’s umbrella inside out.",
  ]

  expect news_of("- - - umbrella chicken armor magnet") == [
    "Finn’s armor tugs at Gus’s magnet.",
    "Gus swings into Finn.",
    "A bump from Gus sets Finn’s armor clanging.",
    "The clang sends Edie into a flap.",
    "The steam lifts Dev’s umbrella.",
  ]
}

// Whether the same thing has been said before, with no swap since. A swap comes after the reactions
// of its tick.
fn is_repeat(story: Story, swaps: [Swap], place: Int) -> Bool {
  event = story.events[place]
  story.events[..place].any(earlier => {
    sentence(story, earlier) == sentence(story, event)
      and not swaps.any(swap => earlier.tick <= swap.tick < event.tick)
  })
}

fn expect_news_of_firsts(whole: Recording) {
  story = whole.crossing.team.story
  news_places = news(story, whole.swaps)
  expect news_places == List
    .filled_by(story.events.size, place => Size(place))
    .filter(place => not is_repeat(story, whole.swaps, place))
  for place, event in story.events {
    if event.reaction == :pop { expect news_places.has(place) }
  }
}

test "just the first of each reaction since the lever or a swap is news, and so is every pop" (
  pieces: [(Piece, Piece); 7],
  changes: [(u8, Change); 4],
  bunches: [(u8, Runner); 4],
) {
  set_time_limit(120s)
  swaps = changes.map(((when, change)) => Swap { tick: Int(when) * 10, change })
    + bunches.map(((when, runner)) => Swap {
      tick: Int(when) * 10,
      change: :put_on(runner, :balloons),
    })

  expect_news_of_firsts(recorded(:puffin, dressed_in(pieces), swaps))
}

test "a swap on the very tick of a reaction comes after it" {
  // The tuba sounds at 540, 840 and 1140.
  (tick, retold) = each((839, 840), (840, 1140))
  whole = recorded(:puffin, dressed("tuba"), [Swap { tick, change: :put_on(6, :cape) }])
  story = whole.crossing.team.story
  expect news(story, whole.swaps).map(place => story.events[place].tick) == [540, retold]
}

test "a pop on spines names the hedgehog, and not the runner who lost the balloons" {
  expect news_of("- - tuba armor+balloons hedgehog") == [
    "Cleo blows the tuba.",
    "Cleo’s tuba blows Dev’s balloons aside.",
    "Cleo’s tuba bounces off Dev’s armor.",
    "One of Edie’s spines pops Dev’s balloons.",
  ]
}

test "the verdict names just those who went in" {
  // Two bunches carry 380 kg of the team’s 490, so only the knight at the far end reaches the
  // water.
  wet = played(:duchess, dressed("balloons balloons - - - - armor"))
  expect wet.dunked() == [6] and verdict(wet).ends_with(", so Gus finishes dripping ink.")
  dry = played(:colossus, dressed("balloons balloons - - - balloons balloons"))
  expect headline(dry) == "Blown away!"
  expect verdict(dry)
    == "The Colossus hit Dev, so the team floated off. They all finish, eventually."
}

test "a funnel that runs into Dev hits Dev, though Edie hangs lower beside it" {
  crossing = played(:puffin, dressed("- tuba cape hedgehog armor+balloons"))
  expect countdown(crossing) == "The Puffin has hit Dev!"
  expect verdict(crossing) == "The Puffin hit Dev, so all seven finish dripping ink."
}

test "a stack that passes between two runners catches the rope" {
  crossing = played(:belle, dressed("- balloons - armor+balloons"))
  expect countdown(crossing) == "The Two Sisters has caught the rope between Edie and Finn!"
  expect verdict(crossing).starts_with("The Two Sisters caught the rope between Edie and Finn, so ")
}

test "if one stack meets a runner and the other only rope, the runner is hit" {
  crossing = played(:belle, dressed("balloons balloons - chicken magnet"))
  expect countdown(crossing) == "The Two Sisters has hit Bert!"
}

test "a team that sinks under its balloons is dunked, and those who hold them stay dry" {
  (boat, outfits, dripping, dry) = each(
    (Boat.belle, "- balloons - armor+balloons", 6, [1, 3]),
    (Boat.belle, "balloons balloons - chicken magnet", 6, [0, 1]),
    (Boat.colossus, "balloons - - - - - balloons", 3, [0, 6]),
  )

  crossing = played(boat, dressed(outfits))
  expect headline(crossing) == "Dunked!" and crossing.dunked().has(dripping)
  for runner in dry { expect not crossing.dunked().has(runner) }
}

test "the verdict lists everyone who drips, when it's more than one and fewer than all" {
  // One bunch lifts 190 kg, which is Ada and the next two.
  expect verdict(played(:puffin, dressed("balloons")))
    .ends_with(", so Dev, Edie, Finn and Gus finish dripping ink.")
}

test "umbrellas slow the fall, but keep nobody dry" {
  expect verdict(played(:colossus, dressed("umbrella umbrella - - - umbrella umbrella")))
    == "The Colossus hit Dev, so all seven finish dripping ink."
}

test "a team that's lighter than air floats off" {
  crossing = played(:puffin, dressed("balloons balloons - - - - balloons"))
  expect headline(crossing) == "Blown away!"
  expect verdict(crossing)
    == "The Puffin hit Dev, so the team floated off. They all finish, eventually."
}
