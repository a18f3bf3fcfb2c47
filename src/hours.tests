import ./sketches

const usual_hours = sketches.ten_to_five(start: 8h + 30m)

test "we're open from the first time, up to but not including the second, on every day" {
  midnight = 24h * each(0, 1, 2, 10_000) - (8h + 30m)
  expect not is_open_at(usual_hours, midnight + 10h - 50ms)
  expect is_open_at(usual_hours, midnight + 10h)
  expect is_open_at(usual_hours, midnight + 17h - 50ms)
  expect not is_open_at(usual_hours, midnight + 17h)
  expect not is_open_at(usual_hours, midnight + 24h)
}

test "the longest hours still close for the day's last minute" {
  hours = Hours { opens: 0, closes: 1439, start: 1438, night: 5 }
  expect [0m, 1m, 2m].map(elapsed => is_open_at(hours, elapsed)) == [true, false, true]
}

test "with no hours, we never close" (minutes: u32) { expect is_open_at(none, 1m * Int(minutes)) }

test "the clock is rounded down, and days change at midnight" {
  expect usual_hours.day_and_clock(0s) == "Day 1 08:30"
  expect usual_hours.day_and_clock(36m - 50ms) == "Day 1 09:05"
  expect usual_hours.day_and_clock(15h + 30m - 50ms) == "Day 1 23:59"
  expect usual_hours.day_and_clock(15h + 30m) == "Day 2 00:00"
  expect usual_hours.day_and_clock(2400h) == "Day 101 08:30"
}
