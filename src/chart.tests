import ./sketches

fn at(time: Duration) -> Milestone { Milestone { time, melted_ice: 0 } }

// A track of 12 pixels for 12 hours, as a mark for each pixel's color.
fn track_at(fate: Fate, now: Duration, total: Duration = 12h) -> Text {
  var canvas = Canvas(12, 1, shading.black)
  track = Track { area: Area { x: 0, y: 0, width: 12, height: 1 }, total }
  draw_track(edit canvas, track, fate, now, color(0x800000))
  marks = Map.of_pairs([(0x18, "."), (0x3a, "-"), (0x80, "="), (0xff, "|")])
  canvas.to_ppm().last_items(36).chunks(3).map(pixel => marks.get(Int(pixel[0])) else "?").join("")
}

test "a track shows what has happened so far" {
  expect track_at(:hidden, 2h) == "--.........."
  expect track_at(:showing(at(3h)), 5h) == "---==......."
  expect track_at(:free(at(3h), at(8h)), 11h) == "---====|||.."
  expect track_at(:taken(at(3h), at(8h), at(10h)), 11h) == "---====|||.."
  expect track_at(:free(at(0s), at(0s)), 0s, total: 0s) == "||.........."
}

test "the status gives the time of the latest event" {
  expect status(:hidden, none) == "hidden"
  expect status(:showing(at(90m)), none) == "seen  1:30:00"
  expect status(:free(at(90m), at(11h)), none) == "free 11:00:00"
  expect status(:taken(at(90m), at(11h), at(12h)), none) == "taken 12:00:00"
}

test "with hours, the status gives the day and clock" {
  hours = sketches.ten_to_five(start: 8h + 30m)
  expect status(:hidden, hours) == "hidden"
  expect status(:showing(at(35m)), hours) == "bare Day 1 09:05"
  expect status(:showing(at(90m)), hours) == "seen Day 1 10:00"
  expect status(:free(at(35m), at(16h)), hours) == "free Day 2 00:30"
  expect status(:taken(at(35m), at(16h), at(26h)), hours) == "taken Day 2 10:30"
}
