// The pennants that have been won, which are kept in the browser.
import json { Json }
import storage

import ./rules/crossing { Crossing }
import ./rules/heats { Goal, Heat }

// Each is saved as a name such as "tug dare".
data Pennants { won: List<Text> = [] }
Pennants is Json

live saved = storage.slot("pennants", Pennants {})

fn name_of(heat: Heat, goal: Goal) -> Text { "{heat.name} {goal.name}" }

pub fn has(heat: Heat, goal: Goal) -> Bool { @saved.value.won.has(name_of(heat, goal)) }

pub fn count(heat: Heat) -> Int { Goal.all.count(goal => has(heat, goal)) }

pub fn award(heat: Heat, crossing: Crossing) {
  for goal in Goal.all {
    name = name_of(heat, goal)
    if heat.is_won(goal, crossing) {
      @saved.change(it => if not it.won.has(name) { it.won.push(name) })
    }
  }
}
