// On a phone, the lever and the buttons that replace it can bring a piece to where they were, just
// in time for the second half of a double tap. Stet drops that tap's click, but a press on a piece
// doesn't wait for its click, so it needs this guard of its own.
import extra/sortable/dragging { Point }

import ./pointing { distance, point_of }

// The second half comes within this many milliseconds and pixels of the first.
const longest_gap_ms = 500.0
const slip = 30.0

// Where and when one of those buttons was last released.
var first_tap: (Point, F64)? = none

pub fn note_first(event: PointerEvent) { @first_tap = (point_of(event), event.time_stamp) }

pub fn is_second(event: PointerEvent) -> Bool {
  (point, time) = @first_tap else return false
  event.time_stamp - time < longest_gap_ms and distance(point, point_of(event)) <= slip
}
