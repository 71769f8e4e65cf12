// The state of play, and what a tick does to it.
import ./hand
import ./pace
import ./pennants
import ./rules/bridge_undo { BridgeUndo }
import ./rules/heats { Heat }
import ./rules/kit { Change, Kit }
import ./rules/midair_undo { MidairUndo }
import ./rules/recording { Recording }
import ./rules/replay { Replay }
import ./saved_teams
import ./sharing
import ./sound
import ./watching

pub type Phase = dressing | hanging | finishing | watching(Replay)

pub var phase = Phase.dressing
pub var heat = saved_teams.last_heat()

// The crossing so far. In a replay, that's as far as the moment that's shown.
pub var recording = Recording(@heat.boat, saved_teams.kit_for(@heat))

// What Undo goes back through, on the closed bridge and in midair.
var on_bridge = BridgeUndo(@recording.starting_kit)
var in_midair = MidairUndo()
tested claim @on_bridge.worn() == @starting_kit

var began_with_link = false

var ticks_in_phase = 0

pub live is_watching = @phase is :watching(_)
pub live is_in_midair = @phase == :hanging or @is_watching

// Only drawings go by this, and never the rules. In midair it's the crossing's own, so that even
// the legs and the smoke are replayed as they were.
pub live clock = if @is_in_midair { @recording.tick() } else { @ticks_in_phase }

// What the team wears on the closed bridge, before any swaps or pops in midair.
pub live starting_kit = @recording.starting_kit

pub live crossing = @recording.crossing
pub live kit = @crossing.team.kit
pub live can_take_over = @crossing.outcome == :undecided and @is_watching
pub live can_dress = @crossing.outcome == :undecided and not @is_watching

pub live can_undo = if @phase == :dressing {
  @on_bridge.can_undo()
} else {
  @can_dress and @in_midair.can_undo(@kit)
}

pub fn change(wanted: Change) {
  claim if old @phase != :dressing { saved_teams.keep_team never called }

  if @phase == :hanging { @in_midair.note(@kit, wanted) }
  @recording.change(wanted)
  if @phase == :dressing { wear(@kit) }
}

pub fn undress() {
  wear(Kit(@heat.stock()))
  begin(:dressing)
}

fn wear(take dressed: Kit) {
  @on_bridge.wear(dressed, saved: saved_teams.kit_for(@heat))
  redress()
}

pub fn undo() {
  claim if old @phase != :dressing { saved_teams.keep_team never called }

  if not @can_undo { return }
  hand.let_go()
  if @phase == :dressing {
    @on_bridge.undo()
    redress()
    if @began_with_link and not @on_bridge.can_undo() { sharing.link_to_team() }
  } else {
    @recording.change(@in_midair.take_back(@kit) else panic("there's no swap to take back"))
  }
}

// Only a change is saved, since the team may be a link's, which mustn't replace the player's own.
fn redress() {
  dressed = @on_bridge.worn()
  if dressed != @starting_kit {
    saved_teams.keep_team(@heat, @on_bridge.to_save())
    return_here_on_reload()
  }

  line_up(dressed)
}

pub fn choose(chosen: Heat) {
  claim saved_teams.keep_team never called

  if chosen == @heat { return }
  show(chosen, saved_teams.kit_for(chosen), is_from_link: false)
  return_here_on_reload()
}

fn return_here_on_reload() {
  saved_teams.keep_heat(@heat)
  sharing.leave_link()
}

// Puts a team on the closed bridge, with nothing to undo, and saves nothing.
pub fn show(shown: Heat, take dressed: Kit, is_from_link: Bool) {
  claim never uses Storage

  @heat = shown
  @on_bridge = BridgeUndo(dressed)
  @began_with_link = is_from_link
  line_up(dressed)
  begin(:dressing)
}

pub fn start_over() {
  line_up(@starting_kit)
  begin(:dressing)
  sharing.leave_crossing()
}

// Every crossing is made afresh from its outfits, so nothing that came before can affect it.
fn line_up(dressed: Kit) { @recording = Recording(@heat.boat, dressed) }

fn begin(take next: Phase) {
  @phase = next
  @ticks_in_phase = 0
  @in_midair = MidairUndo()
  pace.reset()
  hand.let_go()
}

pub fn pull_lever() {
  if @phase != :dressing { return }
  sound.wake()
  go_live()
}

// Plays on from what's shown, which is the closed bridge or a moment of a replay.
pub fn go_live() { begin(:hanging) }

pub fn finish(take whole: Recording) {
  @recording = whole
  begin(:finishing)
}

pub fn begin_replay(take whole: Recording) {
  replay = Replay(whole)
  @recording = replay.at(0)
  begin(:watching(replay))
}

pub fn show_moment(take moment: Recording) {
  proved require @phase is :watching(_)

  @recording = moment
}

// The whole crossing, at the finish line or in its replay.
pub fn finished_recording() -> Recording? {
  match @phase {
    :finishing => @recording
    :watching(replay) => replay.whole
    :dressing | :hanging => none
  }
}

pub fn tick() {
  match @phase {
    :hanging => play_tick()
    :watching(replay) => replay_tick(replay)
    :dressing | :finishing => @ticks_in_phase += 1
  }
}

fn replay_tick(replay: Replay) {
  claim never uses Storage

  // The replay may have ended earlier in this frame.
  if pace.is_paused { return }
  @recording.follow(replay.whole)
  sound.accompany(@crossing)
  if watching.is_at_end() { pace.pause() }
}

fn play_tick() {
  proved require @phase == :hanging

  @recording.step()
  sound.accompany(@crossing)

  // Pennants are given as the boat goes by, so starting over at once doesn't lose them.
  if @crossing.outcome == :cleared(@crossing.team.tick) { pennants.award(@heat, @crossing) }
  if @crossing.is_over() { begin(:finishing) }
}
