// The phase of play, the crossing that's shown, and what a tick does to them.
import ./changes
import ./hand
import ./lineup
import ./pace
import ./pennants
import ./rules/crossing { Crossing }
import ./rules/kit { Change }
import ./rules/recording { Recording }
import ./rules/replay { Replay }
import ./sound
import ./watching

pub type Phase = dressing | hanging | finishing | watching(Replay)

pub var phase = Phase.dressing
var ticks_in_phase = 0

// The crossing since the lever was pulled. In a replay, that's as far as the moment that's shown.
var recording: Recording? = none
tested claim (@recording is none) == (@phase == :dressing)
tested claim if @recording is some(recording) { recording.starting_kit == lineup.kit }

// The closed bridge shows a crossing that hasn't begun.
pub live crossing = @recording?.crossing else Crossing(lineup.heat.boat, lineup.kit)
pub live swaps = @recording?.swaps else []
pub live now = @crossing.team.tick
pub live kit = @crossing.team.kit

pub live is_watching = @phase is :watching(_)
pub live is_in_midair = @phase == :hanging or @is_watching
pub live can_take_over = @crossing.outcome == :undecided and @is_watching
pub live can_dress = @crossing.outcome == :undecided and not @is_watching

// Only drawings go by this, and never the rules. In midair it's the crossing's own, so that even
// the legs and the smoke are replayed as they were.
pub live clock = if @is_in_midair { @now } else { @ticks_in_phase }

fn begin(take next: Phase) {
  @phase = next
  @ticks_in_phase = 0
  changes.forget_swaps()
  pace.reset()
  hand.let_go()
}

pub fn close_bridge() {
  @recording = none
  begin(:dressing)
}

pub fn pull_lever() {
  if @phase != :dressing { return }
  sound.wake()

  // Every crossing is made afresh from its outfits, so nothing that came before can affect it.
  @recording = Recording(lineup.heat.boat, lineup.kit)
  begin(:hanging)
}

pub fn swap(wanted: Change) {
  edit so_far = @recording else panic("the bridge is closed")
  so_far.change(wanted)
}

pub fn finish(take whole: Recording) {
  @recording = whole
  begin(:finishing)
}

pub fn begin_replay(take whole: Recording) {
  replay = Replay(whole)
  @recording = replay.at(0)
  begin(:watching(replay))
}

pub fn show_moment(take moment: Recording) {
  proved require @phase is :watching(_)

  @recording = moment
}

// A replay's moment has only the swaps that were made by then, so it can just go on.
pub fn go_live() {
  proved require @phase is :watching(_)

  begin(:hanging)
}

// The whole crossing, at the finish line or in its replay.
pub fn finished_recording() -> Recording? {
  match @phase {
    :finishing => @recording
    :watching(replay) => replay.whole
    :dressing | :hanging => none
  }
}

pub fn tick() {
  match @phase {
    :hanging => play_tick()
    :watching(replay) => replay_tick(replay)
    :dressing | :finishing => @ticks_in_phase += 1
  }
}

fn replay_tick(replay: Replay) {
  claim never uses Storage

  // The replay may have ended earlier in this frame.
  if pace.is_paused { return }
  edit moment = @recording else panic("the bridge is closed")
  moment.follow(replay.whole)
  sound.accompany(@crossing)
  if watching.is_at_end() { pace.pause() }
}

fn play_tick() {
  proved require @phase == :hanging

  edit so_far = @recording else panic("the bridge is closed")
  so_far.step()
  sound.accompany(@crossing)

  // Pennants are given as the boat goes by, so starting over at once doesn't lose them.
  if @crossing.outcome == :cleared(@crossing.team.tick) { pennants.award(lineup.heat, @crossing) }
  if @crossing.is_over() { begin(:finishing) }
}
