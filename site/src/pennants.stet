// The pennants that have been won, which are kept in the browser.
import json { Json }
import storage

import ./rules/crossing { Crossing }
import ./rules/heats { Goal, Heat }

// Each is saved as a name such as "tug dare".
data Pennants { won: List<Text> = [] }
Pennants is Json

live saved = storage.slot("pennants", Pennants {})

fn name_of(heat: Heat, goal: Goal) -> Text { "{heat.name} {goal.name}" }

pub fn has(heat: Heat, goal: Goal) -> Bool { @saved.value.won.has(name_of(heat, goal)) }

pub fn count(heat: Heat) -> Int { Goal.all.count(goal => has(heat, goal)) }

pub fn award(heat: Heat, crossing: Crossing) {
  for goal in Goal.all {
    if heat.is_won(goal, crossing) { save(heat, goal, crossing) }
  }
}

fn save(heat: Heat, goal: Goal, crossing: Crossing) {
  proved require heat.is_won(goal, crossing)

  name = name_of(heat, goal)
  @saved.change(it => if not it.won.has(name) { it.won.push(name) })
}
