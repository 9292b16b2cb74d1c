pub module

import shop/timeline { Milliseconds }
import shop/wires { Millimeters }

pub type Positive = Int where it >= 1, "must be at least 1"

pub type WorkTime = Duration
  where it >= 0s, "can't be negative", it % 1ms == 0s, "must be whole milliseconds"

// How many machines there are, and how each of them works.
pub data Settings {
  machines: Positive,
  lead_in: Millimeters,
  feed_speed: Positive,  // in millimeters a second
  cut_time: WorkTime,
  reel_change: WorkTime,
  applicator_change: WorkTime,
}

internal fn Settings.feed_time(self, length: Millimeters) -> Milliseconds {
  (i128(length) * 1000 + @feed_speed - 1) / @feed_speed  // It's rounded up.
}
