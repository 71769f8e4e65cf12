// The countdown and the commentary, which are written over the picture in midair.
import ./game
import ./rules/commentary

pub view Captions() {
  live story = game.crossing.team.story
  live news_places = commentary.news(@story, game.swaps)

  <div class="countdown">
    <strong role="timer">{commentary.countdown(game.crossing)}</strong>
    <p>{commentary.prospects(game.crossing)}</p>
  </div>
  <div class="news" role="log" aria-label="Commentary">
    for line in commentary.on_show(@story, @news_places, game.now) {
      <p class.fresh-pop={line.is_fresh_pop}>{line.text}</p>
    }
  </div>
}
