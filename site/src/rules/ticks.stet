// The rules count time in whole ticks, so a crossing doesn't depend on the screen's frame rate.

pub const ticks_per_second = 120

pub fn in_seconds(ticks: Int) -> F64 { F64(ticks) / F64(ticks_per_second) }

pub fn written_in_seconds(ticks: Int) -> Text { in_seconds(ticks).to_fixed(2) }

// How much of something that lasts `duration` has passed after `elapsed`, from 0 to 1.
pub fn share_of(elapsed: Int, duration: Int) -> F64 {
  (F64(elapsed) / F64(duration)).clamp(0.0, 1.0)
}

// Goes from 0 to 1 as `share` does, but starts and stops gently.
pub fn eased(share: F64) -> F64 { share * share * (3.0 - 2.0 * share) }
