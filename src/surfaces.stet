// Works out where heat can flow. Air stores no heat. Each side of a solid cell looks straight out,
// and trades heat with the first thing in that direction: another cell, the tray or the room.
import ./air
import ./drawing { Conditions, Millimeters, WarmSides }
import ./grid { Grid }
import ./heat { Link, Paths, Source }
import ./substance { Substance }

// How readily heat crosses to a surface, in watts per square meter and kelvin.
table Crossing | rate: F64 {
  open_air     | 14.0  // The surface faces the room.
  warm_air     | 25.0  // It faces a warm side.
  tray         | 20.0  // It lies on the tray.
  gap          | 4.0   // It faces another surface.
  draft        | 4.0   // Besides that, the room's air gets into the gap.
}

// With a longer step, a cell of metal could give away more heat than it has to spare.
pub fn step_length(cell_size: Millimeters) -> Duration { 50ms * (cell_size * cell_size) }

// What lies beyond one end of a row or a column.
type End = room | warm_side | tray(celsius: Int)

// A row from the left, or a column from the top.
type Line { first: Size, stride: Size, length: Size, start: End, end: End }

type Survey {
  grid: read Grid,
  substances: [Substance],
  conditions: Conditions,
  is_reached: List<Bool>,
  paths: Paths = Paths {},
}
  claim has_no_stray_path(@paths, @grid, @conditions)
  claim every method { @grid == old @grid and @conditions == old @conditions }

spec fn is_outside_temperature(celsius: Int, conditions: Conditions) -> Bool {
  celsius == conditions.room or celsius == conditions.warm
}

spec fn End.fits(self, conditions: Conditions) -> Bool {
  if self is :tray(celsius) { is_outside_temperature(celsius, conditions) } else { true }
}

spec fn is_present(grid: Grid, origin: Int) -> Bool {
  any cell in grid.cells { cell.origin == origin and cell.matter is not :air }
}

// No path leads to air, or to ice that has drained away, and every source is as warm as the room or
// as the warm sides. The tray is one or the other.
pub spec fn has_no_stray_path(paths: Paths, grid: Grid, conditions: Conditions) -> Bool {
  every link in paths.links { is_present(grid, link.from) and is_present(grid, link.to) }
    and every source in paths.sources {
      is_present(grid, source.cell)
        and (source.temperature == conditions.room * heat.degree
          or source.temperature == conditions.warm * heat.degree)
    }
}

// `substances` has an item for each origin.
pub fn find_paths(
  grid: Grid,
  substances: [Substance],
  conditions: Conditions,
  warm: WarmSides,
) -> Paths {
  claim has_no_stray_path(result, grid, conditions)

  is_reached = air.find_reached(grid, :any_solid)
  var survey = Survey { grid, substances, conditions, is_reached }
  for y in 0..grid.height {
    survey.follow(Line {
      first: y * grid.width,
      stride: 1,
      length: grid.width,
      start: if warm.left.has(y) { :warm_side } else { :room },
      end: if warm.right.has(y) { :warm_side } else { :room },
    })
  }

  for x in 0..grid.width {
    survey.follow(Line {
      first: x,
      stride: grid.width,
      length: grid.height,
      start: if warm.top.has(x) { :warm_side } else { :room },
      end: :tray(if warm.tray.has(x) { conditions.warm } else { conditions.room }),
    })
  }

  take survey.paths
}

fn Survey.follow(edit self, line: Line) {
  proved require line.start.fits(@conditions), line.end.fits(@conditions)

  var previous: Size? = none
  for position in 0..line.length {
    invariant if previous is some(other) { @grid.is_solid(other) }

    cell = line.first + position * line.stride
    if not @grid.is_solid(cell) { continue }

    match previous {
      none => @face_end(cell, line.start, gap: none)
      some(other) if other + line.stride == cell => @link(other, cell, 0.0)
      some(other) => {
        @link(other, cell, 1.0 / Crossing.gap.rate)
        @add_draft(other, gap: other + line.stride)
        @add_draft(cell, gap: cell - line.stride)
      }
    }

    previous = cell
  }

  if previous is some(last) {
    is_at_end = last == line.first + (line.length - 1) * line.stride
    @face_end(last, line.end, gap: if is_at_end { none } else { last + line.stride })
  }
}

// `gap` is the cell of air in front of this one, and only matters on the way to the tray.
fn Survey.face_end(edit self, cell: Size, end: End, gap: Size?) {
  proved require @grid.is_solid(cell), end.fits(@conditions)

  match end {
    :room => @add_source(cell, @conditions.room, :open_air)
    :warm_side => @add_source(cell, @conditions.warm, :warm_air)
    :tray(celsius) => {
      @add_source(cell, celsius, if gap is none { :tray } else { :gap })
      if gap is some(below) { @add_draft(cell, gap: below) }
    }
  }
}

fn Survey.add_draft(edit self, cell: Size, gap: Size) {
  proved require @grid.is_solid(cell)

  if @is_reached[gap] { @add_source(cell, @conditions.room, :draft) }
}

fn Survey.add_source(edit self, cell: Size, celsius: Int, crossing: Crossing) {
  proved require @grid.is_solid(cell), is_outside_temperature(celsius, @conditions)

  origin = @grid.cells[cell].origin
  conductance = @conductance(@half_resistance(origin) + 1.0 / crossing.rate)
  @paths.sources.push(Source { cell: origin, temperature: celsius * heat.degree, conductance })
}

fn Survey.link(edit self, a: Size, b: Size, resistance_between: F64) {
  proved require @grid.is_solid(a), @grid.is_solid(b)

  from = @grid.cells[a].origin
  to = @grid.cells[b].origin
  conductance = @conductance(@half_resistance(from) + resistance_between + @half_resistance(to))
  @paths.links.push(Link { from, to, conductance })
}

// From a cell's center to its side, in square meters and kelvins per watt.
fn Survey.half_resistance(self, origin: Size) -> F64 {
  F64(@conditions.cell_size) / F64(2 * @substances[origin].conductivity)
}

fn Survey.conductance(self, resistance: F64) -> Int {
  meters = F64(@conditions.cell_size) / 1000.0
  seconds = step_length(@conditions.cell_size).float_seconds()
  (seconds / (meters * resistance)).round().to_int() else panic("a resistance is never 0")
}
