// How fast the game's clock runs, and the loop that keeps it going.
import ./game
import ./hand
import ./help
import ./rules/ticks { ticks_per_second }
import ./sound
import ./watching

// A hidden tab gets no frames, so a long gap counts as a short one.
const longest_frame_ms = 100.0

pub type Pace = normal | slow | full_steam

pub var chosen = Pace.normal
pub var is_paused = false

// For those who ask for less motion, the team stands still until the lever is pulled.
var prefers_stillness = Window.matches_media("(prefers-reduced-motion: reduce)")
live is_still = @is_paused or help.is_open or (@prefers_stillness and game.phase == :dressing)

// Time slows while a piece is being moved in midair.
live speed = if @is_still {
  0.0
} else if @chosen == :slow or (game.phase == :hanging and hand.held is not none) {
  0.25
} else if @chosen == :full_steam and (game.can_dress or game.is_watching) {
  4.0
} else {
  1.0
}

pub fn reset() {
  @is_paused = false
  @chosen = :normal
}

pub fn pause() { @is_paused = true }

pub fn go_on() {
  if watching.is_at_end() { watching.jump_to(0) }

  // A link's replay never has its lever pulled.
  sound.wake()
  @is_paused = false
}

pub fn toggle_pause() {
  if @is_paused { go_on() } else if game.is_in_midair { pause() }
}

pub fn toggle_hurry() {
  if game.is_in_midair { toggle(:full_steam) }
}

pub fn toggle_slow() {
  if game.is_watching { toggle(:slow) }
}

fn toggle(wanted: Pace) {
  @chosen = if @chosen == wanted { :normal } else { wanted }
  if @chosen != :normal { go_on() }
}

task keep_time {
  var last_frame = await Window.next_frame(), ticks_due = 0.0
  loop {
    now = await Window.next_frame()
    ticks_due += min(now - last_frame, longest_frame_ms) / 1000.0 * F64(ticks_per_second) * @speed
    last_frame = now
    while ticks_due >= 1.0 {
      ticks_due -= 1.0
      game.tick()
    }
  }
}
