// The state of play, and the loop that moves it on.
import ./rules/crossing { Crossing }
import ./rules/heats { Heat }
import ./rules/ticks { ticks_per_second }

// A hidden tab gets no frames, so a long gap counts as a short one.
const longest_frame_ms = 100.0

pub type Phase = dressing | hanging

pub var phase = Phase.dressing
pub var heat = Heat.tug
pub var crossing = Crossing(Heat.tug.boat, Heat.tug.opening_kit())

// The ticks since this phase began. Only drawings go by it, and never the rules.
pub var clock = 0

fn begin(next: Phase) {
  @phase = next
  @clock = 0
}

pub fn pull_lever() {
  if @phase == :dressing { begin(:hanging) }
}

task keep_time {
  var last_frame = await Window.next_frame(), ticks_due = 0.0
  loop {
    now = await Window.next_frame()
    ticks_due += min(now - last_frame, longest_frame_ms) / 1000.0 * F64(ticks_per_second)
    last_frame = now
    while ticks_due >= 1.0 {
      ticks_due -= 1.0
      tick()
    }
  }
}

fn tick() {
  @clock += 1
  if @phase == :hanging and not @crossing.is_over() { @crossing.step() }
}
