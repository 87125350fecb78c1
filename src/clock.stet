// Times within one day, as a clock on the wall shows them.

pub const minutes_per_day = 24 * 60

// Minutes since midnight.
pub type Minute = Int where 0 <= it <= minutes_per_day

// The time from `start` up to `end`, which isn't included.
pub data Span { start: Minute, end: Minute } where start < end

pub fn Span.minutes(self) -> Int { @end - @start }

// Returns a time as in "9:05".
pub fn clock_time(minute: Minute) -> Text { "{minute / 60}:{(minute % 60).zero_pad(2)}" }

expect clock_time(545) == "9:05" and clock_time(minutes_per_day) == "24:00"
