// Reads the table of a printed timeline, with hours or without. It takes nothing from the code that
// writes one.

pub data Row {
  elapsed: Text,         // as in "25:10:45"
  day_and_clock: Text?,  // as in "Day 2 11:10", if the drawing has hours
  melted: Text,          // as in "83%"
  what: Text,            // as in "Coin appears (closed)"
}

pub fn rows_of(printed: Str) -> List<Row> {
  printed.lines().filter_map(line => {
    words = line.words().list()
    melted_at = try words.find_where(word => word.ends_with("%"))
    Row {
      elapsed: words[0],
      day_and_clock: if melted_at > 1 { words[1..melted_at].join(" ") } else { none },
      melted: words[melted_at],
      what: words[melted_at + 1..].join(" "),
    }
  })
}

// The row that says why the run ended.
pub fn ending_of(printed: Str) -> Row {
  rows_of(printed).last() else panic("a timeline has an ending")
}

pub fn Row.seconds(self) -> Int {
  [some(hours), some(minutes), some(seconds)] =
    @elapsed.split(':').map(part => part.to_int()) else panic("a time has three parts")
  hours * 3600 + minutes * 60 + seconds
}

// The day and clock as they're read back from a frame.
pub fn Row.caption(self) -> Text {
  (@day_and_clock else panic("the timeline has no hours")).lower_ascii()
}

// What a timeline says of one object.
pub data Story { appeared: Row?, released: Row? }

pub fn story_of(name: Str, printed: Str) -> Story {
  rows = rows_of(printed)
  Story {
    appeared: rows.first_where(row => row.what.trim_suffix(" (closed)") == "{name} appears"),
    released: rows.first_where(row => row.what.trim_suffix(" (closed)") == "{name} comes free"),
  }
}
