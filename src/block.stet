// The block as it melts, a step of time at a time.
import ./drawing { Conditions, Drawing, WarmSides }
import ./gravity
import ./grid { Cell, Grid, Matter }
import ./heat { Paths }
import ./hours { Hours, is_open_at }
import ./substance { Substance }
import ./surfaces

pub type Block {
  pub readonly grid: Grid,
  pub readonly elapsed: Duration,
  pub readonly original_ice: Size,
  pub readonly melted_ice: Size,
  pub readonly is_open: Bool,
  surroundings: Surroundings,
  paths: Paths,

  // These three have an item for each origin.
  substances: List<Substance>,
  heats: List<Int>,
  temperatures: List<Int>,
}
  // Every cell of the original ice is either still frozen or melted.
  claim @grid.cells.count(cell => cell.matter is :ice) + @melted_ice == @original_ice
  // Whenever a step begins, all that's left has a connection to the tray.
  claim gravity.is_at_rest(@grid)
  // The clock at a step's start says whether the whole step is open or closed.
  claim @is_open == is_open_at(@surroundings.hours, @elapsed)
  // While we're open, heat flows by the block's present shape, with all of its warm sides. It comes
  // in only from the room, the tray and the warm sides.
  claim if @is_open {
    @paths == surfaces.find_paths(
      @grid, @substances, @surroundings.conditions, @surroundings.warm_sides,
    ) and surfaces.has_no_stray_path(@paths, @grid, @surroundings.conditions)
  }

  // While we're closed, it flows as if none were drawn, and all around the block is the night.
  claim if not @is_open and @surroundings.hours is some(day) {
    night = night_conditions(@surroundings.conditions, day)
    @paths == surfaces.find_paths(@grid, @substances, night, WarmSides {})
      and surfaces.has_no_stray_path(@paths, @grid, night)
      and every source in @paths.sources { source.temperature == day.night * heat.degree }
  }

// The drawing's settings for the heat, which never change.
type Surroundings { conditions: Conditions, warm_sides: WarmSides, hours: Hours? }

// At night the warm sides are off.
fn Surroundings.day_or_night_paths(
  self,
  grid: Grid,
  substances: [Substance],
  is_open: Bool,
) -> Paths {
  if not is_open and @hours is some(day) {
    return surfaces.find_paths(grid, substances, night_conditions(@conditions, day), WarmSides {})
  }

  surfaces.find_paths(grid, substances, @conditions, @warm_sides)
}

// While we're closed, everything around the block is at the night's temperature.
fn night_conditions(by_day: Conditions, hours: Hours) -> Conditions {
  Conditions { ..by_day, room: hours.night, warm: hours.night }
}

// Anything that was drawn in mid-air has fallen before the clock starts.
pub fn Block.new(drawing: Drawing) -> Block {
  claim result.original_ice == drawing.grid.cells.count(cell => cell.matter is :ice)
  claim result.melted_ice == 0 and result.elapsed == 0s
  claim gravity.has_fallen(gravity.with_partings(drawing.grid), result.grid)
  claim result.surroundings.conditions == drawing.conditions
    and identical(result.surroundings.warm_sides, drawing.warm_sides)
  claim result.hours() == drawing.hours

  substances = drawing.grid.cells.map(cell => match cell.matter {
    :ice | :air => substance.ice  // No path leads to air, so its substance is never used.
    :insulation => substance.foam
    :object(index) => drawing.objects[index].material.substance
  })

  var grid = drawing.grid
  gravity.settle(edit grid)
  is_open = is_open_at(drawing.hours, 0s)
  surroundings = Surroundings {
    conditions: drawing.conditions,
    warm_sides: drawing.warm_sides,
    hours: drawing.hours,
  }

  Block {
    elapsed: 0s,
    original_ice: grid.cells.count(cell => cell.matter is :ice),
    melted_ice: 0,
    is_open,
    paths: surroundings.day_or_night_paths(grid, substances, is_open),
    surroundings,
    heats: substances.map(each => heat.heat_at(each, drawing.conditions.ice)),
    temperatures: List.filled(substances.size, drawing.conditions.ice * heat.degree),
    substances,
    grid,
  }
}

pub fn Block.frozen_ice(self) -> Size {
  claim result + @melted_ice == @original_ice

  @grid.cells.count(cell => cell.matter is :ice)
}

pub fn Block.has_ice(self) -> Bool { @melted_ice < @original_ice }

pub fn Block.hours(self) -> Hours? { @surroundings.hours }

pub fn Block.step_length(self) -> Duration {
  surfaces.step_length(@surroundings.conditions.cell_size)
}

// How far a cell of ice is on its way to melting, from 0 to 1.
pub fn Block.thaw_of(self, cell: Cell) -> F64 {
  F64(max(@heats[cell.origin], 0)) / F64(heat.melting_heat)
}

// Spreads heat, drains what has melted and drops what that leaves unsupported. Then it opens or
// closes the doors, if it's time to. Returns whether the block's shape changed.
pub fn Block.step(edit self) -> Bool {
  claim @original_ice == old @original_ice
  claim @melted_ice == old @melted_ice + (old @grid).cells.count(cell => has_melted(cell, @heats))
  claim result or @grid == old @grid
  claim result == (@melted_ice > old @melted_ice)
  claim @elapsed == old @elapsed + @step_length()

  // Just the ice that has the heat to melt is taken away, and then the rest can only fall.
  claim if result {
    gravity.has_fallen(gravity.with_partings(drained(old @grid, @heats)), @grid)
  }

  // Heat moves along the paths and in no other way, so only the sources change its total.
  claim heat.has_flowed(old @heats, @heats, old @temperatures, old @paths)
  claim @heats.sum() == (old @heats).sum() + heat.heat_from((old @paths).sources, old @temperatures)

  // The surroundings stay as they were drawn, and so does what each cell is made of.
  claim identical(@surroundings, old @surroundings) and @substances == old @substances

  // No part of an object or of the insulation is ever lost or doubled.
  claim every cell in (old @grid).cells {
    if cell.matter is :insulation | :object(_) {
      @grid.cells.count(each => each.is_same_part(cell))
        == (old @grid).cells.count(each => each.is_same_part(cell))
    }
  }

  claim every matter: Matter {
    if matter is :insulation | :object(_) {
      @grid.amount_of(matter) == (old @grid).amount_of(matter)
    }
  }

  @elapsed += @step_length()
  heat.flow(edit @heats, @temperatures, @paths)
  any_melted = take_temperatures(@grid, @substances, @heats, edit @temperatures)
  if any_melted {
    @melted_ice += drain(edit @grid, @heats)
    gravity.settle(edit @grid)
  }

  is_open = is_open_at(@surroundings.hours, @elapsed)
  if any_melted or is_open != @is_open {
    @is_open = is_open
    @paths = @surroundings.day_or_night_paths(@grid, @substances, is_open)
  }

  any_melted
}

// Takes objects away, with their heat, and drops what they held up. `is_chosen` has an item for
// each object.
pub fn Block.remove(edit self, is_chosen: [Bool]) {
  // Just those are taken away, and then the rest can only fall.
  claim gravity.has_fallen(gravity.with_partings(without(old @grid, is_chosen)), @grid)
  claim every matter: Matter {
    if matter is not :air {
      @grid.amount_of(matter)
        == if is_among(matter, is_chosen) { 0 } else { (old @grid).amount_of(matter) }
    }
  }

  // It takes no time, melts nothing and warms nothing.
  claim @elapsed == old @elapsed and @is_open == old @is_open
  claim @melted_ice == old @melted_ice and @original_ice == old @original_ice
  claim @heats == old @heats and @temperatures == old @temperatures
  claim identical(@surroundings, old @surroundings) and @substances == old @substances

  lift_out(edit @grid, is_chosen)
  gravity.settle(edit @grid)
  @paths = @surroundings.day_or_night_paths(@grid, @substances, @is_open)
}

fn lift_out(edit grid: Grid, is_chosen: [Bool]) {
  claim grid == without(old grid, is_chosen)
  claim every matter: Matter {
    if matter is not :air {
      grid.amount_of(matter)
        == if is_among(matter, is_chosen) { 0 } else { (old grid).amount_of(matter) }
    }
  }

  for index in 0..grid.cells.size {
    if grid.cells[index].matter is :object(object) and is_chosen[object] {
      grid.cells[index].matter = :air
    }
  }
}

spec fn is_among(matter: Matter, is_chosen: [Bool]) -> Bool {
  matter is :object(object) and is_chosen.get(object) == true
}

spec fn without(grid: Grid, is_chosen: [Bool]) -> Grid {
  cells = grid.cells.map(cell => if is_among(cell.matter, is_chosen) {
    Cell { ..cell, matter: :air }
  } else {
    cell
  })

  Grid { ..grid, cells }
}

spec fn has_melted(cell: Cell, heats: [Int]) -> Bool {
  cell.matter is :ice and (heats.get(cell.origin) else 0) >= heat.melting_heat
}

spec fn drained(grid: Grid, heats: [Int]) -> Grid {
  cells = grid.cells.map(cell => if has_melted(cell, heats) {
    Cell { ..cell, matter: :air }
  } else {
    cell
  })

  Grid { ..grid, cells }
}

// Returns whether any ice has melted, which saves a second pass over the grid in every step.
fn take_temperatures(
  grid: Grid,
  substances: [Substance],
  heats: [Int],
  edit temperatures: [Int],
) -> Bool {
  claim result == grid.cells.any(cell => has_melted(cell, heats))

  var any_melted = false
  for cell in grid.cells {
    at = cell.origin
    match cell.matter {
      :air => {}
      :ice => {
        temperatures[at] = heat.temperature_of_ice(heats[at])
        if heats[at] >= heat.melting_heat { any_melted = true }
      }
      :insulation | :object(_) => temperatures[at] = heat.temperature_of(substances[at], heats[at])
    }
  }

  any_melted
}

// The water runs off at once, and takes its heat with it. Returns how many cells that empties.
fn drain(edit grid: Grid, heats: [Int]) -> Size {
  claim result == (old grid).cells.count(cell => has_melted(cell, heats))
  claim grid == drained(old grid, heats)
  claim grid.cells.count(cell => cell.matter is :ice) + result
    == (old grid).cells.count(cell => cell.matter is :ice)

  var emptied: Size = 0
  for index in 0..grid.cells.size {
    if grid.cells[index].matter is :ice and heats[grid.cells[index].origin] >= heat.melting_heat {
      grid.cells[index].matter = :air
      emptied += 1
    }
  }

  emptied
}
