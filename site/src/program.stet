// The program of heats: a tab for each boat, and what there is to win from it.
import widgets/tabs

import ./art/thumbnails { BoatPicture, Lettering, Pennant, PiecePicture }
import ./lineup
import ./pennants
import ./rules/heats { Goal, Heat }

pub view Program() {
  <div class="program">
    <tabs.Tabs
      id="heats"
      aria-label="Boats"
      items={Heat.all}
      selected={lineup.heat}
      on.select={lineup.choose(value)}
    >
      view label(heat) { <HeatTab heat={heat}/> }
    </tabs.Tabs>
    <tabs.Panel id="heats">
      <h2><Lettering words={lineup.heat.title}/></h2>
      <p class="description">{lineup.heat.description()}</p>
      <ul class="goals">
        for goal in Goal.all {
          is_won = pennants.has(lineup.heat, goal)
          <li class.won={is_won}>
            <Pennant is_won={is_won}/>
            {lineup.heat.wording(goal)}
            if is_won { <span class="sr-only">" (won)"</span> }
          </li>
        }
      </ul>
    </tabs.Panel>
  </div>
}

view HeatTab(heat: Heat) {
  if heat == :jumble { <PiecePicture piece={:chicken}/> } else { <BoatPicture boat={heat.boat}/> }
  <span class="bunting">
    for goal in Goal.all { <Pennant is_won={pennants.has(heat, goal)}/> }
  </span>
  <span class="sr-only">"{heat.title}, {pennants.count(heat)} won"</span>
}
