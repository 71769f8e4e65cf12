// The puzzles. Each heat has a boat, a heap to dress from, and three pennants to win.
import ./boats { Boat }
import ./crossing { Crossing }
import ./kit { Kit }
import ./reactions { Reaction }
import ./team { Team }
import ./wardrobe { Piece, Runner, everyone, team_size }

pub table Heat | title: Str        | boat: Boat | dare: Str {
  tug          | "The Puffin"      | :puffin    | "Pop some balloons, and still clear it"
  paddler      | "The Duchess"     | :duchess   | "Blow an umbrella inside out, and clear it"
  riverboat    | "The Two Sisters" | :belle     | "Clear it with both chickens flying"
  dredger      | "The Mudlark"     | :mudlark   | "Fill a cape with a sneeze, and clear it"
  liner        | "The Colossus"    | :colossus  | "Clear it after a chain of 7 reactions"
  jumble       | "The Jumble Sale" | :colossus  | "Clear it after a chain of 10 reactions"
}

table heap_of(heat: Heat) -> List<(Piece, Size)> {
  :tug       => [(:balloons, 3), (:umbrella, 1), (:tuba, 1), (:cape, 1), (:hedgehog, 1), (:armor, 1)]
  :paddler   => [(:balloons, 1), (:umbrella, 3), (:tuba, 2), (:cape, 2), (:armor, 1)]
  :riverboat => [(:balloons, 2), (:umbrella, 1), (:magnet, 1), (:hedgehog, 1), (:armor, 2), (:chicken, 2)]
  :dredger   => [(:umbrella, 1), (:tuba, 1), (:pepper, 2), (:cape, 3), (:hedgehog, 1), (:chicken, 1)]
  :liner     => [(:balloons, 2), (:umbrella, 1), (:tuba, 1), (:magnet, 1), (:pepper, 1), (:cape, 2), (:hedgehog, 2), (:armor, 1), (:chicken, 2)]
  :jumble    => Piece.all.map(piece => (piece, team_size))
}

pub fn Heat.description(self) -> Text {
  if self == :jumble { "the liner again, with seven of everything" } else { @boat.description }
}

pub fn Heat.stock(self) -> List<Piece> {
  heap_of(self).flat_map(((piece, count)) => List.filled(count, piece))
}

// The first team is already dressed for an accident, so that the first pull of the lever shows
// what costumes can do to each other.
pub fn Heat.opening_kit(self) -> Kit {
  var kit = Kit(@stock())
  if self == :tug {
    kit.put_on(1, :tuba)
    kit.put_on(2, :cape)
    kit.put_on(3, :hedgehog)
    kit.put_on(4, :armor)
    kit.put_on(4, :balloons)
  }

  kit
}

pub fn Heat.next(self) -> Heat? { Heat.all.get(Int(self) + 1) }

pub type Goal = clear | laden | dare

pub fn Heat.wording(self, goal: Goal) -> Text {
  match goal {
    :clear => "Clear the boat"
    :laden if self == :jumble => "Clear it with seven knights, no balloons and no swaps"
    :laden => "Carry the whole heap all the way over"
    :dare => @dare
  }
}

pub fn Heat.is_won(self, goal: Goal, crossing: Crossing) -> Bool {
  // A team that's snagged wins nothing, and one that clears the boat always wins something.
  claim if result { crossing.outcome is :cleared(_) }
  claim if goal == :clear { result == (crossing.outcome is :cleared(_)) }

  // The other pennants are won just when the team has done what their wording says.
  claim if goal == :laden and crossing.outcome is :cleared(_) {
    result
      == if self == :jumble {
        crossing.swap_count == 0 and every outfit in crossing.team.kit.outfits {
          outfit.suit == :armor and outfit.prop != :balloons
        }
      } else {
        crossing.has_carried_all
      }
  }

  claim if goal == :dare and crossing.outcome is :cleared(passed) {
    result == was_dared(self, crossing.team, passed)
  }

  if crossing.outcome is not :cleared(_) { return false }
  match goal {
    :clear => true
    :laden if self == :jumble => crossing.swap_count == 0
      and crossing.team.kit.outfits.all(outfit => outfit.has(:armor) and not outfit.has(:balloons))
    :laden => crossing.has_carried_all
    :dare => @is_dare_done(crossing)
  }
}

// Each dare, as it's worded, for a boat that was through at the tick `passed`.
spec fn was_dared(heat: Heat, team: Team, passed: Int) -> Bool {
  if heat == :riverboat {
    return everyone.count(runner => is_flying(team, runner, passed)) >= 2
  }

  any event in team.story.events {
    event.tick <= passed and match heat {
      :tug => event.reaction == :pop
      :paddler => event.reaction == :flip
      :dredger => event.reaction == :billow
        and event.signal.cause is some(cause)
        and team.story.events[cause].reaction == :sneeze
      :liner => team.story.chain_to(event).size >= 7
      :jumble => team.story.chain_to(event).size >= 10
      :riverboat => false
    }
  }
}

spec fn is_flying(team: Team, runner: Runner, tick: Int) -> Bool {
  team.kit.outfits[runner].suit == :chicken and any event in team.story.events {
    event.reaction == :flap
      and event.runner() == runner
      and event.tick <= tick < event.tick + Reaction.flap.lasts
      and team.last_handed(runner, :chicken) < event.tick
  }
}

// Only what happened before the boat had gone by counts.
fn Heat.is_dare_done(self, crossing: Crossing) -> Bool {
  :cleared(passed) = crossing.outcome else return false
  story = crossing.team.story
  events = story.events.filter(event => event.tick <= passed)
  match self {
    :tug => events.any(event => event.reaction == :pop)
    :paddler => events.any(event => event.reaction == :flip)
    :riverboat => flying_chickens(crossing.team, passed) >= 2
    :dredger => events.any(event => {
      event.reaction == :billow
        and event.signal.cause.map(cause => story.events[cause].reaction) == :sneeze
    })
    :liner => events.any(event => story.chain_to(event).size >= 7)
    :jumble => events.any(event => story.chain_to(event).size >= 10)
  }
}

fn flying_chickens(team: Team, tick: Int) -> Int {
  claim result == everyone.count(runner => is_flying(team, runner, tick))

  everyone.count(runner => {
    team.kit.outfits[runner].has(:chicken) and team.story.events.any(event => {
      event.reaction == :flap
        and event.runner() == runner
        and 0 <= tick - event.tick < Reaction.flap.lasts
        and not team.has_replaced_piece(event)
    })
  })
}
