// The controls of a replay. They go under the picture, where they can't hide a runner.
import ./game
import ./pace
import ./rules/moments
import ./rules/replay { Replay }
import ./rules/ticks { written_in_seconds }
import ./timeline { Legend, Timeline }
import ./watching

pub view Deck(replay: Replay) {
  live now = game.now
  live happenings = if pace.is_paused { moments.words_for(replay, @now).join(" ") } else { "" }

  <section class="deck" aria-label="Replay controls">
    <p class="happenings" role="status">{@happenings}</p>
    <Timeline replay={replay}/>
    <div class="reading">
      <p class="time"><strong>{written_in_seconds(@now)}</strong>" seconds"</p>
      <Legend/>
    </div>
    <div class="buttons">
      <button on.click={watching.jump_back()}>"Back"</button>
      <button class="play" on.click={pace.toggle_pause()}>
        if pace.is_paused { "Play" } else { "Pause" }
      </button>
      <button on.click={watching.jump_on()}>"Next"</button>
      <button aria-pressed={pace.chosen == :slow} on.click={pace.toggle_slow()}>"Slow"</button>
      <button aria-pressed={pace.chosen == :full_steam} on.click={pace.toggle_hurry()}>
        "Full steam"
      </button>
    </div>
  </section>
}
