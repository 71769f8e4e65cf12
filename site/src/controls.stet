// The lever, and the buttons that take its place once it has been pulled.
import ./art/drawing { Drawing }
import ./art/sketch { Sketch }
import ./art/thumbnails { Lettering }
import ./double_taps
import ./game
import ./lineup
import ./pace
import ./watching

const swipe = Sketch(
  "dry 56 2,34 120,30 260,34 372,30; dry 54 338,32 200,35 80,31 -20,34; ink 40 30,32 180,32 330,32"
)

const lever_base = Sketch("white 5 22,54 26,43 38,38 50,43 54,54; white 4 14,54 64,54")
const lever_arm = Sketch("white 6 38,50 38,14; ring 0 38,16 7,7")

pub view Controls() {
  <div class="controls" tabindex="-1" on.pointerup={double_taps.note_first(event)}>
    match game.phase {
      :dressing => <BigButton words="Pull the lever" has_lever on.click={game.pull_lever()}/>
      :hanging => {
        <button aria-pressed={pace.is_paused} on.click={pace.toggle_pause()}>"Pause"</button>
        <button aria-pressed={pace.chosen == :full_steam} on.click={pace.toggle_hurry()}>
          "Full steam"
        </button>
        <button on.click={lineup.start_over()}>"Start over"</button>
      }
      :finishing => {
        next = if game.crossing.outcome is :cleared(_) { lineup.heat.next() } else { none }
        <div class="lesser">
          <button on.click={watching.watch_again()}>"Watch again"</button>
          if next is not none {
            <button on.click={lineup.start_over()}>"Try again"</button>
          }
        </div>
        if next is some(heat) {
          <BigButton words="Next boat" on.click={lineup.choose(heat)}/>
        } else {
          <BigButton words="Try again" on.click={lineup.start_over()}/>
        }
      }
      :watching(_) => {
        <div class="lesser">
          <button on.click={watching.finish()}>"Done"</button>
          <button on.click={lineup.start_over()}>"Start over"</button>
        </div>
        <BigButton
          words="Take over"
          disabled={not game.can_take_over}
          on.click={watching.take_over()}
        />
      }
    }
  </div>
}

view BigButton(words: Str, has_lever: Bool = false, ...button) {
  <button class="plain big" ...>
    <svg class="swipe" viewBox="0 0 340 66" aria-hidden="true">
      <Drawing sketch={swipe}/>
      if has_lever {
        <Drawing sketch={lever_base}/>
        <g class="lever-arm"><Drawing sketch={lever_arm}/></g>
      }
    </svg>
    <span class.beside-lever={has_lever}><Lettering words={words}/></span>
  </button>
}
