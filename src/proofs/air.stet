// Why all that the search reaches has a way to the room, and why it misses no way when only ice
// stops it.
part of air

// All that's at the edge has been reached, and all that's reached is ice or has a way out. The
// search only goes on from such cells.
spec fn is_sound(grid: Grid, is_reached: [Bool], pending: [Size]) -> Bool {
  is_reached.size == grid.cells.size
    and every cell in 0..is_reached.size {
      if is_reached[cell] {
        not is_clear_of_ice(grid, cell) or has_way_out(grid, cell)
      } else {
        not borders_room(grid, cell)
      }
    }
    and every cell in pending { is_clear_of_ice(grid, cell) and is_reached[cell] }
}

// All the neighbors of `from` have been reached.
spec fn is_explored(grid: Grid, is_reached: [Bool], from: Int) -> Bool {
  every cell in 0..is_reached.size {
    if grid.are_neighbors(from, cell) { is_reached[cell] }
  }
}

// Nothing has left the search, and what has joined it is pending, unless it's of the barrier.
spec fn has_grown(
  grid: Grid,
  barrier: Barrier,
  was_reached: [Bool],
  was_pending: [Size],
  is_reached: [Bool],
  pending: [Size],
) -> Bool {
  was_reached.size == grid.cells.size
    and is_reached.size == grid.cells.size
    and every cell in was_pending { pending.has(cell) }
    and every cell in 0..is_reached.size {
      if was_reached[cell] {
        is_reached[cell]
      } else if is_reached[cell] {
        barrier.stops(grid.cells[cell].matter) or pending.has(cell)
      }
    }
}

proof fn steps_are_a_way(grid: Grid, cell: Int, way: Way) {
  claim if leads_out(grid, cell, way.steps) { has_way_out(grid, cell) }
}

proof fn edges_have_ways(grid: Grid) {
  claim every cell in 0..grid.cells.size {
    if is_clear_of_ice(grid, cell) and borders_room(grid, cell) { has_way_out(grid, cell) }
  }
}

proof fn way_goes_on(grid: Grid, from: Int, to: Int) {
  require has_way_out(grid, from), grid.are_neighbors(from, to), is_clear_of_ice(grid, to)
  claim has_way_out(grid, to)

  prove every way: Way {
    if leads_out(grid, from, way.steps) { has_way_out(grid, to) }
  } by {
    prove leads_out(grid, from, max(way.steps, 0))
    prove leads_out(grid, to, max(way.steps, 0) + 1)
    steps_are_a_way(grid, to, Way { steps: max(way.steps, 0) + 1 })
  }
}

proof fn neighbors_have_ways(grid: Grid, from: Int) {
  require has_way_out(grid, from)
  claim every to in 0..grid.cells.size {
    if grid.are_neighbors(from, to) and is_clear_of_ice(grid, to) { has_way_out(grid, to) }
  } by {
    way_goes_on(grid, from, to)
  }
}

spec fn is_finished(grid: Grid, is_reached: [Bool]) -> Bool {
  is_reached.size == grid.cells.size and every cell in 0..is_reached.size {
    if is_reached[cell] {
      not is_clear_of_ice(grid, cell) or is_explored(grid, is_reached, cell)
    } else {
      not borders_room(grid, cell)
    }
  }
}

proof fn steps_are_found(grid: Grid, is_reached: [Bool], steps: Int) {
  require is_finished(grid, is_reached)
  claim every cell in 0..is_reached.size {
    if leads_out(grid, cell, steps) { is_reached[cell] }
  }

  if steps > 0 { steps_are_found(grid, is_reached, steps - 1) }
}

proof fn all_ways_are_found(grid: Grid, is_reached: [Bool]) {
  claim if is_finished(grid, is_reached) {
    every cell in 0..is_reached.size {
      if has_way_out(grid, cell) { is_reached[cell] }
    }
  }

  if is_finished(grid, is_reached) {
    prove every way: Way {
      every cell in 0..is_reached.size {
        if leads_out(grid, cell, way.steps) { is_reached[cell] }
      }
    } by {
      steps_are_found(grid, is_reached, way.steps)
    }
  }
}
