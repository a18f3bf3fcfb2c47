// Reads the organizer's drawing: settings and objects, then a picture that ends with the tray.
import graph
import unicode
import ./grid { Grid, Matter }
import ./hours { Hours, TimeOfDay }
import ./substance { Material }

// These ranges keep the sums of heat within 64 bits.
pub type Millimeters = Int where 1 <= it <= 100
pub type Celsius = Int where -200 <= it <= 200

pub data Conditions {
  cell_size: Millimeters = 3,
  room: Celsius = 21,
  warm: Celsius = 40,
  ice: Celsius = -15,  // The whole block starts at this temperature.
} where ice <= 0

// The rows that are warmed from the left and the right, and the columns from above and below.
pub data WarmSides {
  left: Set<Int> = Set(),
  right: Set<Int> = Set(),
  top: Set<Int> = Set(),
  tray: Set<Int> = Set(),
}

pub data Object { mark: Char, name: Text, material: Material, color: u32? }

pub data Drawing {
  title: Text,
  conditions: Conditions,
  objects: List<Object>,
  grid: Grid,
  warm_sides: WarmSides,
  hours: Hours? = none,
  collects: Bool = false,  // whether staff pick finds up
}

// Lines count from 1.
pub data Mistake { line: Int, message: Text }

type Header {
  title: Text = "What the ice lets go",
  conditions: Conditions = Conditions {},
  open: (TimeOfDay, TimeOfDay)? = none,
  start: TimeOfDay? = none,
  night: Celsius? = none,
  collects: Bool = false,
  objects: List<Object> = [],
  line_of_key: Map<Text, Int> = Map(),
}

pub fn parse(text: Str) -> Drawing {
  lines = text.trim_prefix("\u{feff}").lines()
  last_line = max(lines.size, 1)
  heading = lines.find_where(line => line.trim() == "picture:")
    else fail Mistake { line: last_line, message: "expected a line that says \"picture:\"" }

  var header = Header {}
  for index, line in lines[..heading] {
    if not is_ignored(line) { header.read(index + 1, line) }
  }

  hours = header.hours()
  below = lines[heading + 1..]
  first_line = heading + 2
  height = below.find_where(line => line.contains("=") or line.contains("^"))
    else fail Mistake { line: last_line, message: "the picture has to end with a tray, as in ====" }

  for index in height + 1..below.size {
    if not is_ignored(below[index]) {
      fail Mistake { line: first_line + index, message: "nothing can be below the tray" }
    }
  }

  rows = below[..height + 1].map(line => line.trim_end().char_list())
  (grid, warm_sides) = read_picture(rows, first_line, header.objects)
  if not grid.cells.any(cell => cell.matter is :ice) {
    fail Mistake { line: heading + 1, message: "the picture has no ice, which is drawn with #" }
  }

  for index, object in header.objects {
    if problem_with_shape(grid, index) is some(problem) {
      line = header.line_of_key.get("{object.mark}") else panic("each object has a line")
      fail Mistake { line, message: "{object.mark} {problem}" }
    }
  }

  Drawing {
    title: header.title,
    conditions: header.conditions,
    objects: header.objects,
    grid,
    warm_sides,
    hours,
    collects: header.collects,
  }
}

fn is_ignored(line: Str) -> Bool { line.is_blank() or line.trim().starts_with("//") }

fn Header.read(edit self, line: Int, text: Str) {
  (before, some(after)) = text.cut(':')
    else fail Mistake { line, message: "expected a setting or an object, as in \"room: 21 C\"" }

  key = before.trim()
  value = after.trim()
  if @line_of_key.get(key) is some(earlier) {
    fail Mistake { line, message: "{key} was already given on line {earlier}" }
  }

  @line_of_key[key] = line
  match key {
    "title" => @title = read_name(line, value)
    "cell" => @conditions.cell_size = read_number(line, value, "mm", 1, 100)
    "room" => @conditions.room = read_number(line, value, "C", -200, 200)
    "warm" => @conditions.warm = read_number(line, value, "C", -200, 200)
    "ice" => @conditions.ice = read_number(line, value, "C", -200, 0)
    "open" => @open = read_open(line, value)
    "start" => @start = read_time(line, value)
    "night" => @night = read_number(line, value, "C", -200, 200)
    "collect" => @collects = read_yes_or_no(line, value)
    else => @objects.push(read_object(line, key, value))
  }
}

// Settings come in any order, so this waits until they've all been read.
fn Header.hours(self) -> Hours? {
  if @open is some((opens, closes)) {
    return Hours { opens, closes, start: @start else opens, night: @night else @conditions.room }
  }

  for key, line in @line_of_key {
    if key is "start" | "night" {
      fail Mistake { line, message: "{key} needs opening hours, as in \"open: 10:00 to 17:00\"" }
    }
  }

  none
}

fn read_open(line: Int, text: Str) -> (TimeOfDay, TimeOfDay) {
  [from, "to", to] = text.words().list()
    else fail Mistake { line, message: "expected two times, as in 10:00 to 17:00" }

  (opens, closes) = (read_time(line, from), read_time(line, to))
  if closes <= opens {
    fail Mistake { line, message: "the second time has to be later than the first" }
  }

  (opens, closes)
}

fn read_time(line: Int, text: Str) -> TimeOfDay {
  if text.cut(':') is (before, some(after)) and before.size <= 2 and after.size == 2 {
    if before.parse_digits(10) is some(hour)
        and hour < 24
        and after.parse_digits(10) is some(minute)
        and minute < 60 {
      return Int(hour) * 60 + Int(minute)
    }
  }

  fail Mistake { line, message: "expected a time from 0:00 to 23:59" }
}

fn read_number(line: Int, text: Str, unit: Str, low: Int, high: Int) -> Int {
  claim if succeeds { low <= result <= high }

  digits = text.strip_suffix(unit) else ""
  if digits.trim_suffix("°").trim().to_int() is some(number) and low <= number <= high {
    return number
  }

  fail Mistake { line, message: "expected a whole number from {low} {unit} to {high} {unit}" }
}

fn read_yes_or_no(line: Int, text: Str) -> Bool {
  if text is not "yes" | "no" { fail Mistake { line, message: "expected yes or no" } }
  text == "yes"
}

fn read_name(line: Int, text: Str) -> Text {
  name = text.words().list().join(" ")
  if name.is_empty() or name.char_list().any(symbol => symbol.is_unsafe_to_print()) {
    fail Mistake { line, message: "expected a name, with no control characters" }
  }

  name
}

// Reads the two halves of a line such as "K: metal #d9a441 Brass key", whose color is optional.
fn read_object(line: Int, key: Str, value: Str) -> Object {
  [mark] = key.char_list() else fail Mistake {
    line,
    message: "expected title, cell, room, warm, ice, open, start, night, collect or an object's letter",
  }

  if mark == 'v' or not (unicode.is_letter(mark) or mark.is_digit()) {
    fail Mistake { line, message: "an object's mark has to be a digit, or a letter other than v" }
  }

  words = value.words().list()
  material = Material.from_name(words.first() else "") else {
    choices = Material.all.map(each => each.name).join(", ")
    fail Mistake { line, message: "expected one of {choices}, and then a name" }
  }

  color = if words.get(1)?.strip_prefix("#") is some(hex) {
    some(read_color(line, hex))
  } else {
    none
  }

  name = read_name(line, words[if color is none { 1 } else { 2 }..].join(" "))
  Object { mark, name, material, color }
}

fn read_color(line: Int, hex: Str) -> u32 {
  if hex.size == 6 and hex.parse_digits(16) is some(number) { return u32(number) }
  fail Mistake { line, message: "expected a color such as #d9a441" }
}

// The last of the rows is the tray, whose length is the picture's width.
fn read_picture(rows: [List<Char>], first_line: Int, objects: [Object]) -> (Grid, WarmSides) {
  height = rows.size - 1
  width = rows[height].size
  var matter = List<Matter>(), warm = WarmSides {}
  for x, mark in rows[height] {
    if mark is not '=' | '^' {
      fail Mistake { line: first_line + height, message: "the tray can have only = and ^ in it" }
    }

    if mark == '^' { warm.tray.add(x) }
  }

  for y, row in rows[..height] {
    line = first_line + y
    if row.size > width {
      fail Mistake { line, message: "this row is longer than the tray" }
    }

    for x, mark in row {
      matter.push(matter_of(mark, objects) else fail Mistake {
        line,
        message: "column {x + 1} has \"{mark}\", which isn't a known mark",
      })

      is_blocked = match mark {
        '>' => row[..x].any(is_solid_mark)
        '<' => row[x..].any(is_solid_mark)
        'v' => rows[..y].any(above => x < above.size and is_solid_mark(above[x]))
        else => false
      }

      if is_blocked {
        fail Mistake { line, message: "the {mark} in column {x + 1} has to be outside the block" }
      }

      if mark == '>' { warm.left.add(y) }
      if mark == '<' { warm.right.add(y) }
      if mark == 'v' { warm.top.add(x) }
    }

    matter.grow_by(width - row.size, :air)
  }

  (Grid.of(width, height, matter), warm)
}

fn is_solid_mark(mark: Char) -> Bool { mark is not ' ' | '.' | '>' | '<' | 'v' }

fn matter_of(mark: Char, objects: [Object]) -> Matter? {
  if not is_solid_mark(mark) { return :air }
  if mark == '#' { return :ice }
  if mark == '%' { return :insulation }
  :object(try objects.find_where(object => object.mark == mark))
}

// An object that's drawn in several parts would come apart as soon as the ice let go of it.
fn problem_with_shape(grid: Grid, object: Size) -> Text? {
  start =
    grid.cells.find_where(cell => cell.matter == :object(object)) else return "isn't in the picture"

  joined = graph.reachable([Int(start)], from => {
    grid.around(from).filter(to => {
      grid.are_neighbors(from, to) and grid.cells[to].matter == :object(object)
    })
  })

  stray = try grid.cells.first_where(
    cell => cell.matter == :object(object) and not joined.has(cell.origin)
  )
  place = "row {stray.origin / grid.width + 1}, column {stray.origin % grid.width + 1}"
  "has to be one piece, but the part at {place} shares no side with the rest"
}
