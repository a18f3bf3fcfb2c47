// Tells the room's air from the air that's sealed in a bubble or a box.
import ./grid { Grid }

fn is_at_edge(grid: Grid, cell: Size) -> Bool {
  column = cell % grid.width
  cell < grid.width or column == 0 or column == grid.width - 1
}

// Says for each cell whether the room's air reaches it: whether it's open air itself, or is solid
// and has a side in open air. The room is above the drawing, and on both sides of it.
pub fn find_reached(grid: Grid) -> List<Bool> {
  var is_reached = List.filled_by(grid.cells.size, cell => is_at_edge(grid, cell))
  var pending = List<Size>()
  for cell, is_open in is_reached {
    if is_open and not grid.is_solid(cell) { pending.push(cell) }
  }

  while pending.pop() is some(from) {
    for to in grid.around(from) {
      if grid.are_neighbors(from, to) and not is_reached[to] {
        is_reached[to] = true
        if not grid.is_solid(to) { pending.push(to) }
      }
    }
  }

  is_reached
}
