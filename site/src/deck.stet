// The controls of a replay. They go under the picture, where they can't hide a runner.
import ./game
import ./rules/moments
import ./rules/replay { Replay }
import ./rules/ticks { written_in_seconds }
import ./timeline { Legend, Timeline }

pub view Deck(replay: Replay) {
  live now = game.recording.tick()
  live happenings = if game.is_paused { moments.words_for(replay, @now).join(" ") } else { "" }

  <section class="deck" aria-label="Replay controls">
    <p class="happenings" role="status">{@happenings}</p>
    <Timeline replay={replay}/>
    <div class="reading">
      <p class="time"><strong>{written_in_seconds(@now)}</strong>" seconds"</p>
      <Legend/>
    </div>
    <div class="buttons">
      <button on.click={game.jump_back()}>"Back"</button>
      <button class="play" on.click={game.toggle_pause()}>
        if game.is_paused { "Play" } else { "Pause" }
      </button>
      <button on.click={game.jump_on()}>"Next"</button>
      <button aria-pressed={game.pace == :slow} on.click={game.toggle_slow()}>"Slow"</button>
      <button aria-pressed={game.pace == :full_steam} on.click={game.toggle_hurry()}>
        "Full steam"
      </button>
    </div>
  </section>
}
