// What a replay's controls do. Play, Slow and Full steam are in pace.stet.
import ./game
import ./pace
import ./rules/moments
import ./rules/recording { Recording }
import ./sharing
import ./sound

pub fn watch_again() {
  if game.phase != :finishing { return }
  open(game.finished_recording() else panic("the finish line has no crossing"))
  pace.go_on()
}

// Opens a replay of a crossing in this heat, paused at its start.
pub fn open(take whole: Recording) {
  claim never uses Storage

  game.begin_replay(whole)
  pace.pause()
}

pub fn is_at_end() -> Bool {
  game.phase is :watching(replay) and game.now == replay.last_tick()
}

pub fn jump_to(tick: Int) {
  claim never uses Storage
  claim sound.accompany never called

  :watching(replay) = game.phase else return
  game.show_moment(replay.at(tick))
  pace.pause()
}

pub fn jump_back() {
  :watching(replay) = game.phase else return
  jump_to(moments.before(replay.whole, game.now))
}

pub fn jump_on() {
  :watching(replay) = game.phase else return
  jump_to(moments.after(replay.whole, game.now))
}

pub fn finish() {
  claim never uses Storage

  if game.phase is :watching(replay) { game.finish(replay.whole) }
}

pub fn take_over() {
  claim never uses Storage

  if not game.can_take_over { return }
  game.go_live()
  pace.pause()
  sharing.leave_crossing()
}
