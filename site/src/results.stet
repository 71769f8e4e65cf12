// The card that sums up a crossing, over the finish line.
import ./art/thumbnails { Lettering, Pennant }
import ./game
import ./lineup
import ./rules/commentary
import ./rules/heats { Goal }

// A chain that goes round in a circle can be very long.
const most_links = 7

pub view Results() {
  live story = game.crossing.team.story
  live chain = @story.longest_chain()

  <section class="results" aria-label="Results">
    <h2><Lettering words={commentary.headline(game.crossing)}/></h2>
    <p role="status">{commentary.verdict(game.crossing)}</p>
    <ul class="goals" aria-label="Pennants from this crossing">
      for goal in Goal.all.filter(goal => lineup.heat.is_won(goal, game.crossing)) {
        <li><Pennant is_won={true}/>{lineup.heat.wording(goal)}</li>
      }
    </ul>
    if @chain.size > 1 {
      <p class="longest-chain">
        <strong>"A chain of {@chain.size}: "</strong>
        {
          @chain[..min(@chain.size, most_links)]
            .map(event => commentary.sentence(@story, event))
            .join(" ")
        }
        if @chain.size > most_links { " And so on." }
      </p>
    }
  </section>
}
