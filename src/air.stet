// Tells the room's air from the air that's sealed in a bubble or a box.
import ./grid { Grid }

// Whether the room is beside this cell or just above it. The tray is no way out.
spec fn borders_room(grid: Grid, cell: Int) -> Bool {
  cell / grid.width == 0 or cell % grid.width == 0 or cell % grid.width == grid.width - 1
}

spec fn is_clear_of_ice(grid: Grid, cell: Int) -> Bool {
  0 <= cell < grid.cells.size and grid.cells[cell].matter is not :ice
}

// Whether so many steps, from cell to cell by their sides and never through ice, lead to the room.
spec fn leads_out(grid: Grid, cell: Int, steps: Int) -> Bool {
  if not is_clear_of_ice(grid, cell) { return false }
  if steps <= 0 { return borders_room(grid, cell) }
  any next in 0..grid.cells.size {
    grid.are_neighbors(next, cell) and leads_out(grid, next, steps - 1)
  }
}

spec data Way { steps: Int }

pub spec fn has_way_out(grid: Grid, cell: Int) -> Bool {
  any way: Way { leads_out(grid, cell, way.steps) }
}

fn is_at_edge(grid: Grid, cell: Size) -> Bool {
  column = cell % grid.width
  cell < grid.width or column == 0 or column == grid.width - 1
}

// Says for each cell whether the room's air reaches it: whether it's open air itself, or is solid
// and has a side in open air. The room is above the drawing, and on both sides of it.
pub fn find_reached(grid: Grid) -> List<Bool> {
  var is_reached = List.filled_by(grid.cells.size, cell => is_at_edge(grid, cell))
  var pending = List<Size>()
  for cell, is_open in is_reached {
    if is_open and not grid.is_solid(cell) { pending.push(cell) }
  }

  while pending.pop() is some(from) {
    for to in grid.around(from) {
      if grid.are_neighbors(from, to) and not is_reached[to] {
        is_reached[to] = true
        if not grid.is_solid(to) { pending.push(to) }
      }
    }
  }

  is_reached
}
