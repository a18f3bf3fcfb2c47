// Small grids for tests, written as rows of marks with a slash between them.
import ./drawing { Celsius, Conditions, Drawing, Object, WarmSides }
import ./grid { Grid, Matter }
import ./hours { Hours }

pub table Mark  | symbol: Str | matter: Matter {
  air           | "."         | :air
  ice           | "#"         | :ice
  insulation    | "%"         | :insulation
  first_object  | "A"         | :object(0)
  second_object | "B"         | :object(1)
}

// Five rows of four marks, to be generated.
pub type Scribble = [Mark; 20]

pub fn from_scribble(marks: Scribble) -> Grid { Grid.of(4, 5, marks.map(mark => mark.matter)) }

pub fn from_text(text: Str) -> Grid {
  rows = text.split('/').list()
  var matter = List<Matter>()
  for row in rows {
    for symbol in row.chars {
      mark = Mark.all.first_where(each => each.symbol == "{symbol}") else panic("an unknown mark")
      matter.push(mark.matter)
    }
  }

  Grid.of(rows[0].size, rows.size, matter)
}

pub fn to_text(grid: Grid) -> Text {
  var text = ""
  for index, cell in grid.cells {
    if index > 0 and index % grid.width == 0 { text.add("/") }
    mark = Mark.all.first_where(each => each.matter == cell.matter) else panic("a third object")
    text.add(mark.symbol)
  }

  text
}

// A drawing of the grid with large cells, so that it melts in few steps.
pub fn drawing_of(grid: Grid, conditions: Conditions = Conditions { cell_size: 20 }) -> Drawing {
  objects = [
    Object { mark: 'A', name: "Key", material: :metal, color: none },
    Object { mark: 'B', name: "Twig", material: :wood, color: none },
  ]

  Drawing { title: "Test", conditions, objects, grid, warm_sides: WarmSides {} }
}

// Whether each end of a scribble's rows and columns is warm, to be generated.
pub data Heaters { left: [Bool; 5], right: [Bool; 5], top: [Bool; 4], tray: [Bool; 4] }

pub fn Heaters.warm_sides(self) -> WarmSides {
  WarmSides { left: lit(@left), right: lit(@right), top: lit(@top), tray: lit(@tray) }
}

fn lit(is_on: [Bool]) -> Set<Int> {
  Set.of(List.filled_by(is_on.size, at => Int(at)).filter(at => is_on[at]))
}

// Open from 10:00 to 17:00. The block is set out `start` after midnight.
pub fn ten_to_five(start: Duration, night: Celsius = 5) -> Hours {
  Hours { opens: 10 * 60, closes: 17 * 60, start: start.seconds() / 60, night }
}

// A plain version of the clock. It takes away whole days until it has the time of day.
pub fn is_open(drawn: Drawing, elapsed: Duration) -> Bool {
  hours = drawn.hours else return true
  var time = 1m * hours.start + elapsed
  while time >= 24h { time -= 24h }
  1m * hours.opens <= time < 1m * hours.closes
}
