// The state of play, and the loop that moves it on.
import ./hand
import ./help
import ./pennants
import ./rules/bridge_undo { BridgeUndo }
import ./rules/heats { Heat }
import ./rules/kit { Change, Kit }
import ./rules/moments
import ./rules/recording { Recording }
import ./rules/replay { Replay }
import ./rules/ticks { ticks_per_second }
import ./rules/midair_undo { MidairUndo }
import ./saved_teams
import ./sharing
import ./sound

// A hidden tab gets no frames, so a long gap counts as a short one.
const longest_frame_ms = 100.0

pub type Phase = dressing | hanging | finishing | watching(Replay)
pub type Pace = normal | slow | full_steam

pub var phase = Phase.dressing
pub var heat = saved_teams.last_heat()

// The crossing so far. In a replay, that's as far as the moment that's shown.
pub var recording = Recording(@heat.boat, saved_teams.kit_for(@heat))

// What Undo goes back through, on the closed bridge and in midair.
var on_bridge = BridgeUndo(@recording.starting_kit)
var in_midair = MidairUndo()
tested claim @on_bridge.worn() == @starting_kit

var began_with_link = false

pub var is_paused = false
pub var pace = Pace.normal
var ticks_in_phase = 0

pub live is_watching = @phase is :watching(_)
pub live is_in_midair = @phase == :hanging or @is_watching

// Only drawings go by this, and never the rules. In midair it's the crossing's own, so that even
// the legs and the smoke are replayed as they were.
pub live clock = if @is_in_midair { @recording.tick() } else { @ticks_in_phase }

// What the team wears on the closed bridge, before any swaps or pops in midair.
pub live starting_kit = @recording.starting_kit

pub live crossing = @recording.crossing
pub live kit = @crossing.team.kit
pub live can_take_over = @crossing.outcome == :undecided and @is_watching
pub live can_dress = @crossing.outcome == :undecided and not @is_watching

pub live can_undo = if @phase == :dressing {
  @on_bridge.can_undo()
} else {
  @can_dress and @in_midair.can_undo(@kit)
}

// For those who ask for less motion, the team stands still until the lever is pulled.
var prefers_stillness = Window.matches_media("(prefers-reduced-motion: reduce)")
live is_still = @is_paused or help.is_open or (@prefers_stillness and @phase == :dressing)

// Time slows while a piece is being moved in midair.
live speed = if @is_still {
  0.0
} else if @pace == :slow or (@phase == :hanging and hand.held is not none) {
  0.25
} else if @pace == :full_steam and (@can_dress or @is_watching) {
  4.0
} else {
  1.0
}

pub fn change(wanted: Change) {
  claim if old @phase != :dressing { saved_teams.keep_team never called }

  if @phase == :hanging { @in_midair.note(@kit, wanted) }
  @recording.change(wanted)
  if @phase == :dressing { wear(@kit) }
}

pub fn undress() {
  wear(Kit(@heat.stock()))
  begin(:dressing)
}

fn wear(take dressed: Kit) {
  @on_bridge.wear(dressed, saved: saved_teams.kit_for(@heat))
  redress()
}

pub fn undo() {
  claim if old @phase != :dressing { saved_teams.keep_team never called }

  if not @can_undo { return }
  hand.let_go()
  if @phase == :dressing {
    @on_bridge.undo()
    redress()
    if @began_with_link and not @on_bridge.can_undo() { sharing.link_to_team() }
  } else {
    @recording.change(@in_midair.take_back(@kit) else panic("there's no swap to take back"))
  }
}

// Only a change is saved, since the team may be a link's, which mustn't replace the player's own.
fn redress() {
  dressed = @on_bridge.worn()
  if dressed != @starting_kit {
    saved_teams.keep_team(@heat, @on_bridge.to_save())
    return_here_on_reload()
  }

  line_up(dressed)
}

pub fn choose(chosen: Heat) {
  claim saved_teams.keep_team never called

  if chosen == @heat { return }
  show(chosen, saved_teams.kit_for(chosen), is_from_link: false)
  return_here_on_reload()
}

fn return_here_on_reload() {
  saved_teams.keep_heat(@heat)
  sharing.leave_link()
}

// Puts a team on the closed bridge, with nothing to undo, and saves nothing.
pub fn show(shown: Heat, take dressed: Kit, is_from_link: Bool) {
  claim never uses Storage

  @heat = shown
  @on_bridge = BridgeUndo(dressed)
  @began_with_link = is_from_link
  line_up(dressed)
  begin(:dressing)
}

pub fn start_over() {
  line_up(@starting_kit)
  begin(:dressing)
  sharing.leave_crossing()
}

// Every crossing is made afresh from its outfits, so nothing that came before can affect it.
fn line_up(dressed: Kit) { @recording = Recording(@heat.boat, dressed) }

pub fn toggle_pause() {
  if @is_paused { go_on() } else { @is_paused = @is_in_midair }
}

pub fn toggle_hurry() {
  if @is_in_midair { toggle_pace(:full_steam) }
}

pub fn toggle_slow() {
  if @is_watching { toggle_pace(:slow) }
}

fn toggle_pace(wanted: Pace) {
  @pace = if @pace == wanted { :normal } else { wanted }
  if @pace != :normal { go_on() }
}

fn go_on() {
  if @phase is :watching(replay) and @recording.tick() == replay.last_tick() { jump_to(0) }

  // A link's replay never has its lever pulled.
  sound.wake()
  @is_paused = false
}

fn begin(take next: Phase) {
  @phase = next
  @ticks_in_phase = 0
  @is_paused = false
  @pace = :normal
  @in_midair = MidairUndo()
  hand.let_go()
}

pub fn pull_lever() {
  if @phase != :dressing { return }
  sound.wake()
  begin(:hanging)
}

pub fn watch_again() {
  if @phase != :finishing { return }
  watch(@recording)
  go_on()
}

// Opens a replay of a crossing in this heat, paused at its start.
pub fn watch(take whole: Recording) {
  claim never uses Storage

  begin(:watching(Replay(whole)))
  jump_to(0)
}

pub fn jump_to(tick: Int) {
  claim never uses Storage
  claim sound.accompany never called

  :watching(replay) = @phase else return
  @recording = replay.at(tick)
  @is_paused = true
}

pub fn jump_back() {
  if @phase is :watching(replay) { jump_to(moments.before(replay.whole, @recording.tick())) }
}

pub fn jump_on() {
  if @phase is :watching(replay) { jump_to(moments.after(replay.whole, @recording.tick())) }
}

pub fn finish_watching() {
  claim never uses Storage

  :watching(replay) = @phase else return
  @recording = replay.whole
  begin(:finishing)
}

// The moment that's shown has only the swaps that were made by then, so it can just go on.
pub fn take_over() {
  claim never uses Storage

  if not @can_take_over { return }
  begin(:hanging)
  @is_paused = true
  sharing.leave_crossing()
}

// The whole crossing, at the finish line or in its replay.
pub fn finished_recording() -> Recording? {
  match @phase {
    :finishing => @recording
    :watching(replay) => replay.whole
    :dressing | :hanging => none
  }
}

task keep_time {
  var last_frame = await Window.next_frame(), ticks_due = 0.0
  loop {
    now = await Window.next_frame()
    ticks_due += min(now - last_frame, longest_frame_ms) / 1000.0 * F64(ticks_per_second) * @speed
    last_frame = now
    while ticks_due >= 1.0 {
      ticks_due -= 1.0
      tick()
    }
  }
}

fn tick() {
  match @phase {
    :hanging => play_tick()
    :watching(replay) => replay_tick(replay)
    :dressing | :finishing => @ticks_in_phase += 1
  }
}

fn replay_tick(replay: Replay) {
  claim never uses Storage

  // The replay may have ended earlier in this frame.
  if @is_paused { return }
  @recording.follow(replay.whole)
  sound.accompany(@crossing)
  @is_paused = @recording.tick() == replay.last_tick()
}

fn play_tick() {
  proved require @phase == :hanging

  @recording.step()
  sound.accompany(@crossing)

  // Pennants are given as the boat goes by, so starting over at once doesn't lose them.
  if @crossing.outcome == :cleared(@crossing.team.tick) { pennants.award(@heat, @crossing) }
  if @crossing.is_over() { begin(:finishing) }
}
