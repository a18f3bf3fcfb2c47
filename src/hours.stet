// The visitors' day: when the doors are open, and what the clock on the wall says.
import ./drawing { Celsius }

const minutes_in_day = 24 * 60

// Minutes after midnight.
pub type TimeOfDay = Int where 0 <= it < minutes_in_day

pub data Hours {
  opens: TimeOfDay,
  closes: TimeOfDay,
  start: TimeOfDay,  // when the block is set out, on day 1
  night: Celsius,    // the room and the whole tray while we're closed
} where opens < closes

// Whole minutes since the midnight before the start.
fn Hours.minutes_at(self, elapsed: Duration) -> Int { @start + elapsed.seconds() / 60 }

// With no hours, we never close.
pub fn is_open_at(hours: Hours?, elapsed: Duration) -> Bool {
  day = hours else return true
  day.opens <= day.minutes_at(elapsed) % minutes_in_day < day.closes
}

// As in "Day 1 09:05", rounded down.
pub fn Hours.day_and_clock(self, elapsed: Duration) -> Text {
  minutes = @minutes_at(elapsed)
  clock = "{(minutes / 60 % 24).zero_pad(2)}:{(minutes % 60).zero_pad(2)}"
  "Day {minutes / minutes_in_day + 1} {clock}"
}
