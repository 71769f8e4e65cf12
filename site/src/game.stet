// The state of play, and the loop that moves it on.
import ./hand
import ./rules/crossing { Crossing }
import ./rules/heats { Heat }
import ./rules/kit { Change }
import ./rules/ticks { ticks_per_second }

// A hidden tab gets no frames, so a long gap counts as a short one.
const longest_frame_ms = 100.0

pub type Phase = dressing | hanging

pub var phase = Phase.dressing
pub var heat = Heat.tug
pub var crossing = Crossing(Heat.tug.boat, Heat.tug.opening_kit())

// The ticks since this phase began. Only drawings go by it, and never the rules.
pub var clock = 0

pub live kit = @crossing.team.kit
pub live can_dress = @crossing.outcome == :undecided

// Time slows while a piece is being moved in midair.
live speed = if @phase == :hanging and hand.held is not none { 0.25 } else { 1.0 }

pub fn change(wanted: Change) {
  @crossing.change(wanted)

  // Before the lever is pulled, the team starts afresh, so the order they're dressed in can't
  // matter.
  if @phase == :dressing { @crossing = Crossing(@heat.boat, @kit) }
}

fn begin(next: Phase) {
  @phase = next
  @clock = 0
  hand.let_go()
}

pub fn pull_lever() {
  if @phase == :dressing { begin(:hanging) }
}

task keep_time {
  var last_frame = await Window.next_frame(), ticks_due = 0.0
  loop {
    now = await Window.next_frame()
    ticks_due += min(now - last_frame, longest_frame_ms) / 1000.0 * F64(ticks_per_second) * @speed
    last_frame = now
    while ticks_due >= 1.0 {
      ticks_due -= 1.0
      tick()
    }
  }
}

fn tick() {
  @clock += 1
  if @phase == :hanging and not @crossing.is_over() { @crossing.step() }
}
