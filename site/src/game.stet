// The state of play, and the loop that moves it on.
import ./hand
import ./help
import ./pennants
import ./rules/heats { Heat }
import ./rules/kit { Change, Kit }
import ./rules/recording { Recording }
import ./rules/ticks { ticks_per_second }
import ./saved_teams
import ./sharing
import ./sound

// A hidden tab gets no frames, so a long gap counts as a short one.
const longest_frame_ms = 100.0

pub type Phase = dressing | hanging | finishing

pub var phase = Phase.dressing
pub var heat = saved_teams.last_heat()

// The crossing so far.
pub var recording = Recording(@heat.boat, saved_teams.kit_for(@heat))

pub var is_paused = false
pub var is_hurrying = false

// The ticks since this phase began. Only drawings go by it, and never the rules.
pub var clock = 0

// What the team wears on the closed bridge, before any swaps or pops in midair.
pub live starting_kit = @recording.starting_kit

pub live crossing = @recording.crossing
pub live kit = @crossing.team.kit
pub live can_dress = @crossing.outcome == :undecided

// For those who ask for less motion, the team stands still until the lever is pulled.
var prefers_stillness = Window.matches_media("(prefers-reduced-motion: reduce)")
live is_still = @is_paused or help.is_open or (@prefers_stillness and @phase == :dressing)

// Time slows while a piece is being moved in midair.
live speed = if @is_still {
  0.0
} else if @phase == :hanging and hand.held is not none {
  0.25
} else if @is_hurrying and @can_dress {
  4.0
} else {
  1.0
}

pub fn change(wanted: Change) {
  claim if old @phase != :dressing { saved_teams.keep_team never called }

  @recording.change(wanted)
  if @phase == :dressing { redress(@kit) }
}

pub fn undress() {
  redress(Kit(@heat.stock()))
  begin(:dressing)
}

// Only a change is saved, since the team may be a link's, which mustn't replace the player's own.
fn redress(take dressed: Kit) {
  if dressed != @starting_kit {
    saved_teams.keep_team(@heat, dressed)
    return_here_on_reload()
  }

  line_up(dressed)
}

pub fn choose(chosen: Heat) {
  claim saved_teams.keep_team never called

  if chosen == @heat { return }
  show(chosen, saved_teams.kit_for(chosen))
  return_here_on_reload()
}

fn return_here_on_reload() {
  saved_teams.keep_heat(@heat)
  sharing.leave_link()
}

// Puts a team on the closed bridge, and saves nothing.
pub fn show(shown: Heat, take dressed: Kit) {
  claim never uses Storage

  @heat = shown
  line_up(dressed)
  begin(:dressing)
}

pub fn start_over() { show(@heat, @starting_kit) }

// Every crossing is made afresh from its outfits, so nothing that came before can affect it.
fn line_up(dressed: Kit) { @recording = Recording(@heat.boat, dressed) }

pub fn toggle_pause() { @is_paused = @phase == :hanging and not @is_paused }

pub fn toggle_hurry() {
  @is_hurrying = @phase == :hanging and not @is_hurrying
  if @is_hurrying { @is_paused = false }
}

fn begin(next: Phase) {
  @phase = next
  @clock = 0
  @is_paused = false
  @is_hurrying = false
  hand.let_go()
}

pub fn pull_lever() {
  if @phase != :dressing { return }
  sound.wake()
  begin(:hanging)
}

task keep_time {
  var last_frame = await Window.next_frame(), ticks_due = 0.0
  loop {
    now = await Window.next_frame()
    ticks_due += min(now - last_frame, longest_frame_ms) / 1000.0 * F64(ticks_per_second) * @speed
    last_frame = now
    while ticks_due >= 1.0 {
      ticks_due -= 1.0
      tick()
    }
  }
}

fn tick() {
  @clock += 1
  if @phase != :hanging { return }
  @recording.step()
  sound.accompany(@crossing)

  // Pennants are given as the boat goes by, so starting over at once doesn't lose them.
  if @crossing.outcome == :cleared(@crossing.team.tick) { pennants.award(@heat, @crossing) }
  if @crossing.is_over() { begin(:finishing) }
}
