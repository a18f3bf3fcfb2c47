// Finds what's open to the room, and what's sealed off from it.
import ./grid { Grid, Matter }

part proofs/air

// Whether the room is beside this cell or just above it. The tray is no way out.
spec fn borders_room(grid: Grid, cell: Int) -> Bool {
  cell / grid.width == 0 or cell % grid.width == 0 or cell % grid.width == grid.width - 1
}

spec fn is_clear_of_ice(grid: Grid, cell: Int) -> Bool {
  0 <= cell < grid.cells.size and grid.cells[cell].matter is not :ice
}

// Whether so many steps, from cell to cell by their sides and never through ice, lead to the room.
spec fn leads_out(grid: Grid, cell: Int, steps: Int) -> Bool {
  if not is_clear_of_ice(grid, cell) { return false }
  if steps <= 0 { return borders_room(grid, cell) }
  any next in 0..grid.cells.size {
    grid.are_neighbors(next, cell) and leads_out(grid, next, steps - 1)
  }
}

spec data Way { steps: Int }

pub spec fn has_way_out(grid: Grid, cell: Int) -> Bool {
  any way: Way { leads_out(grid, cell, way.steps) }
}

fn is_at_edge(grid: Grid, cell: Size) -> Bool {
  column = cell % grid.width
  cell < grid.width or column == 0 or column == grid.width - 1
}

// The room's air stops at anything solid, but a way to the room only has to avoid ice.
pub type Barrier = any_solid | ice

fn Barrier.stops(self, matter: Matter) -> Bool {
  match self {
    :any_solid => matter is not :air
    :ice => matter is :ice
  }
}

// Says for each cell whether it can be come to from the room without crossing the barrier. A cell
// of the barrier is reached if one of its sides is. The room is above the drawing, and on both
// sides of it.
pub fn find_reached(grid: Grid, barrier: Barrier) -> List<Bool> {
  claim result.size == grid.cells.size
  claim every cell in 0..result.size {
    if result[cell] and is_clear_of_ice(grid, cell) { has_way_out(grid, cell) }
  }

  claim every cell in 0..result.size {
    if barrier is :ice and has_way_out(grid, cell) { result[cell] }
  }

  var is_reached = List.filled_by(grid.cells.size, cell => is_at_edge(grid, cell))
  var pending = List<Size>()
  proof edges_have_ways(grid)
  for cell, is_open in is_reached {
    invariant is_sound(grid, is_reached, pending)
    invariant every at in 0..cell {
      if is_reached[at] and not barrier.stops(grid.cells[at].matter) { pending.has(at) }
    }

    if is_open and not barrier.stops(grid.cells[cell].matter) { pending.push(cell) }
  }

  while pending.pop() is some(from) {
    // Each cell that the search may pass is either waiting its turn or has had it.
    invariant is_sound(grid, is_reached, pending)
    invariant every at in 0..is_reached.size {
      if is_reached[at] and not barrier.stops(grid.cells[at].matter) {
        pending.has(at) or is_explored(grid, is_reached, at)
      }
    }

    explore(grid, barrier, from, edit is_reached, edit pending)
  }

  proof all_ways_are_found(grid, is_reached)
  is_reached
}

// Adds the neighbors of `from` to the search.
fn explore(
  grid: Grid,
  barrier: Barrier,
  from: Size,
  edit is_reached: List<Bool>,
  edit pending: List<Size>,
) {
  proved require is_sound(grid, is_reached, pending), has_way_out(grid, from)
  claim is_sound(grid, is_reached, pending) and is_explored(grid, is_reached, from)
  claim has_grown(grid, barrier, old is_reached, old pending, is_reached, pending)

  proof neighbors_have_ways(grid, from)
  for side, to in grid.around(from) {
    invariant every done in grid.around(from)[..side] {
      if grid.are_neighbors(from, done) { is_reached[done] }
    }

    if grid.are_neighbors(from, to) and not is_reached[to] {
      is_reached[to] = true
      if not barrier.stops(grid.cells[to].matter) { pending.push(to) }
    }
  }
}
