// The controls of a replay. They go under the picture, where they can't hide a runner.
import ./game
import ./rules/replay { Replay }
import ./rules/ticks { in_seconds }

pub view Deck(replay: Replay) {
  live seconds = in_seconds(game.recording.tick()).to_fixed(2)

  <section class="deck" aria-label="Replay controls">
    <div class="buttons">
      <p class="time"><strong>{@seconds}</strong>" seconds"</p>
      <button class="play" on.click={game.toggle_pause()}>
        if game.is_paused { "Play" } else { "Pause" }
      </button>
      <button aria-pressed={game.pace == :slow} on.click={game.toggle_slow()}>"Slow"</button>
      <button aria-pressed={game.pace == :full_steam} on.click={game.toggle_hurry()}>
        "Full steam"
      </button>
    </div>
  </section>
}
