// A replay's timeline. It's the browser's own slider, over a brush stroke that has the marks.
import ./art/drawing { Drawing }
import ./art/sketch { Sketch }
import ./game
import ./rules/moments { Kind }
import ./rules/replay { Replay }
import ./rules/ticks { share_of, ticks_per_second, written_in_seconds }
import ./watching

const arrow_ticks = ticks_per_second / 10

const track = Sketch("dry 4 0,0 300,0.5 650,-0.5 1000,0; ink 2.4 1000,0 500,0.5 0,0")

// Reactions stand on the line and swaps hang under it, so both show when they share a moment.
table shorthand_for(kind: Kind) -> Str {
  :reaction => "ink 3.4 0,-2 0.6,-9 0,-17"
  :swap     => "ring 2 0,11 4.5,4.5"
  :outcome  => "ink 3 0,17 0,-19; blot 1 0,-19 0,-19 17,-13 17,-13 0,-6 0,-6"
}

const signs = Kind.all.map(kind => Sketch(shorthand_for(kind)))

pub view Timeline(replay: Replay) {
  live last_tick = replay.last_tick()
  live marks = Set.of(moments.marks(replay.whole))
  live now = game.now

  // Left to itself, an arrow key would move it by less than the time shows.
  fn hear_key(event: KeyEvent) {
    ticks = if event.shift { 1 } else { arrow_ticks }
    wanted = match event.key {
      _ if event.alt or event.ctrl or event.meta => return
      "ArrowLeft" | "ArrowDown" => max(@now - ticks, 0)
      "ArrowRight" | "ArrowUp" => min(@now + ticks, @last_tick)
      else => return
    }

    event.prevent_default()
    watching.jump_to(wanted)
  }

  <div class="timeline">
    <svg class="marks" aria-hidden="true">
      <svg viewBox="0 -20 1000 40" preserveAspectRatio="none"><Drawing sketch={track}/></svg>
      for mark in @marks key (mark.tick, mark.kind) {
        <svg x="{100.0 * share_of(mark.tick, @last_tick)}%" y="50%" data-mark={mark.kind.name}>
          <Drawing sketch={signs[Int(mark.kind)]}/>
        </svg>
      }
    </svg>
    <input
      type="range"
      autofocus
      aria-label="Timeline"
      aria-valuetext="{written_in_seconds(@now)} seconds"
      min="0"
      max={@last_tick}
      value={@now}
      on.input={watching.jump_to(value)}
      on.pointerdown={watching.jump_to(@now)}
      on.keydown={hear_key(event)}
    />
  </div>
}

pub view Legend() {
  <p class="legend" aria-hidden="true">
    for kind in Kind.all {
      <span>
        <svg viewBox="-7 -20 14 40" class={kind.name}><Drawing sketch={signs[Int(kind)]}/></svg>
        {kind.name}
      </span>
    }
  </p>
}
