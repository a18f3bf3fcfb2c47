import ./sketches

const example = """
  // Everything that a drawing can have.
  title: Two   finds
  cell: 5 mm
  room: 18 °C
  warm: 55C
  ice: -4 C
  start: 8:05
  open: 09:30  to 17:00
  night: -2 C
  collect: yes
  K: metal #d9a441 Brass key: small
  é: wood Twig

  picture:
    vv

  > #K#%
  ..#é#% <
  ==^^====

  // The end.
  """

test "reads the settings, the objects, the picture and the warm sides" {
  drawing = parse(example)
  expect drawing.title == "Two finds"
  expect drawing.conditions == Conditions { cell_size: 5, room: 18, warm: 55, ice: -4 }
  expect drawing.hours == Hours { opens: 570, closes: 1020, start: 485, night: -2 }
  expect drawing.collects
  expect drawing.objects == [
    Object { mark: 'K', name: "Brass key: small", material: :metal, color: 0xd9a441 },
    Object { mark: 'é', name: "Twig", material: :wood, color: none },
  ]
  expect sketches.to_text(drawing.grid) == "......../......../..#A#%../..#B#%.."
  expect drawing.warm_sides == WarmSides {
    left: Set.of([2]),
    right: Set.of([3]),
    top: Set.of([2, 3]),
    tray: Set.of([2, 3]),
  }
}

test "a file from Windows reads the same" {
  expect parse("\u{feff}" + example.replace("\n", "\r\n")) == parse(example)
}

test "only the picture is needed" {
  expect parse("picture:\n#\n=").conditions
    == Conditions { cell_size: 3, room: 21, warm: 40, ice: -15 }
  expect parse("picture:\n#\n=").hours is none
  expect not parse("{each("", "collect: no")}\npicture:\n#\n=").collects
}

test "by default the block is set out at opening, and the night is as warm as the room" {
  expect parse("open: 9:00 to 9:01\nroom: 7 C\npicture:\n#\n=").hours
    == Hours { opens: 540, closes: 541, start: 540, night: 7 }
}

test "every time of day is read, with one digit for its hour or two" {
  for hour in 0..24 {
    for minute in 0..60 {
      expect read_time(1, "{hour}:{minute.zero_pad(2)}") == hour * 60 + minute
      expect read_time(1, "{hour.zero_pad(2)}:{minute.zero_pad(2)}") == hour * 60 + minute
    }
  }
}

// The lines are written with a bar between them.
fn mistake_in(lines: Str) -> Text {
  _ = parse(lines.replace("|", "\n")) catch e { return "{e.line}: {e.message}" }
  "none"
}

test "a mistake in a setting is reported with its line" {
  expect mistake_in("") == "1: expected a line that says \"picture:\""
  expect mistake_in("|hello|picture:") == "2: expected a setting or an object, as in \"room: 21 C\""
  expect mistake_in("rom: 3 C|picture:")
    == "1: expected title, cell, room, warm, ice, open, start, night, collect or an object's letter"
  expect mistake_in("room: 3 C|room: 4 C|picture:") == "2: room was already given on line 1"
  expect mistake_in("room: 70 F|picture:") == "1: expected a whole number from -200 C to 200 C"
  expect mistake_in("ice: 1 C|picture:") == "1: expected a whole number from -200 C to 0 C"
  expect mistake_in("collect: maybe|picture:") == "1: expected yes or no"
  expect mistake_in("cell: 0 mm|picture:") == "1: expected a whole number from 1 mm to 100 mm"
  expect mistake_in("title: \u{1b}[2J|picture:") == "1: expected a name, with no control characters"
}

test "a time that isn't H:MM or HH:MM is a mistake, wherever it's given" {
  time =
    each("24:00", "9:60", "9", "9:5", "9:005", "009:00", ":30", "+9:00", "9:-1", "9.30", "9:00:00")
  lines = each("open: {time} to 23:59", "open: 0:00 to {time}", "start: {time}|open: 1:00 to 2:00")
  expect mistake_in("|{lines}|picture:") == "2: expected a time from 0:00 to 23:59"
}

test "a mistake in the hours is reported with its line" {
  expect mistake_in("open: {each("", "10:00", "10:00-17:00", "1:00 to 2:00 to 3:00")}|picture:")
    == "1: expected two times, as in 10:00 to 17:00"
  expect mistake_in("start: 9:00|open: {each("17:00", "10:00")} to 10:00|picture:")
    == "2: the second time has to be later than the first"
  expect mistake_in("open: 1:00 to 2:00|night: {each("-201 C", "201 C", "4")}|picture:")
    == "2: expected a whole number from -200 C to 200 C"
}

test "start and night need open" {
  expect mistake_in("|start: 9:00|night: 4 C|picture:|#|=")
    == "2: start needs opening hours, as in \"open: 10:00 to 17:00\""
  expect mistake_in("|night: 4 C|start: 9:00|picture:|#|=")
    == "2: night needs opening hours, as in \"open: 10:00 to 17:00\""
}

test "a mistake in an object is reported with its line" {
  expect mistake_in("v: wood Vase|picture:")
    == "1: an object's mark has to be a digit, or a letter other than v"
  expect mistake_in("A: Key|picture:")
    == "1: expected one of metal, stone, glass, shell, bone, plastic, wood, and then a name"
  expect mistake_in("A: metal|picture:") == "1: expected a name, with no control characters"
  expect mistake_in("A: metal #fff Key|picture:") == "1: expected a color such as #d9a441"
  expect mistake_in("|A: metal Key|picture:|#|=") == "2: A isn't in the picture"
  expect mistake_in("A: metal Key|picture:|#A|A#|==")
    == "1: A has to be one piece, but the part at row 2, column 1 shares no side with the rest"
}

test "a mistake in the picture is reported with its line" {
  expect mistake_in("picture:|#") == "2: the picture has to end with a tray, as in ===="
  expect mistake_in("picture:|#|=|#") == "4: nothing can be below the tray"
  expect mistake_in("picture:| #| =") == "3: the tray can have only = and ^ in it"
  expect mistake_in("picture:|##|=") == "2: this row is longer than the tray"
  expect mistake_in("picture:|#Z|==") == "2: column 2 has \"Z\", which isn't a known mark"
  expect mistake_in("picture:|=") == "1: the picture has no ice, which is drawn with #"
  expect mistake_in("picture:|#>#|===") == "2: the > in column 2 has to be outside the block"
  expect mistake_in("picture:|<#|==") == "2: the < in column 1 has to be outside the block"
  expect mistake_in("picture:|#|v|=") == "3: the v in column 1 has to be outside the block"
}

test "a damaged drawing is read or refused, and never panics" (position: u16, new_byte: u8?) {
  var bytes = copy example.bytes
  index = Int(position) % bytes.size
  if new_byte is some(byte) { bytes[index] = byte } else { bytes.truncate(index) }
  text = bytes.utf8_lossy()
  _ = parse(text) catch e {
    expect 1 <= e.line <= max(text.lines().size, 1)
    return
  }
}
