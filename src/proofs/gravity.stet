// Why the search from the tray finds exactly the cells that have a connection to it.
part of gravity

// All that's on the tray has been found, all that's found is connected, and all that's pending has
// been found.
spec fn is_sound(grid: Grid, is_found: [Bool], pending: [Size]) -> Bool {
  is_found.size == grid.cells.size
    and every cell in 0..is_found.size {
      if is_found[cell] { is_connected(grid, cell) } else { not is_on_tray(grid, cell) }
    }
    and every cell in pending { cell < is_found.size and is_found[cell] }
}

// All that `holder` holds has been found.
spec fn is_explored(grid: Grid, is_found: [Bool], holder: Int) -> Bool {
  every cell in 0..is_found.size {
    if holds(grid, holder, cell) { is_found[cell] }
  }
}

// Nothing has left the search, and what has joined it is pending.
spec fn has_grown(
  was_found: [Bool],
  was_pending: [Size],
  is_found: [Bool],
  pending: [Size],
) -> Bool {
  is_found.size == was_found.size
    and every cell in was_pending { pending.has(cell) }
    and every cell in 0..is_found.size {
      if was_found[cell] { is_found[cell] } else if is_found[cell] { pending.has(cell) }
    }
}

proof fn chain_connects(grid: Grid, cell: Int, chain: Chain) {
  claim if has_chain(grid, cell, chain.links) { is_connected(grid, cell) }
}

proof fn one_hold_connects(grid: Grid, holder: Int, cell: Int) {
  require is_connected(grid, holder), holds(grid, holder, cell)
  claim is_connected(grid, cell)

  prove every chain: Chain {
    if has_chain(grid, holder, chain.links) { is_connected(grid, cell) }
  } by {
    prove has_chain(grid, holder, max(chain.links, 0))
    prove has_chain(grid, cell, max(chain.links, 0) + 1)
    chain_connects(grid, cell, Chain { links: max(chain.links, 0) + 1 })
  }
}

proof fn holding_connects(grid: Grid, holder: Int) {
  claim every cell in 0..grid.cells.size {
    if is_connected(grid, holder) and holds(grid, holder, cell) { is_connected(grid, cell) }
  } by {
    one_hold_connects(grid, holder, cell)
  }
}

spec fn is_finished(grid: Grid, is_found: [Bool]) -> Bool {
  is_found.size == grid.cells.size and every cell in 0..is_found.size {
    if is_found[cell] { is_explored(grid, is_found, cell) } else { not is_on_tray(grid, cell) }
  }
}

proof fn chains_are_found(grid: Grid, is_found: [Bool], links: Int) {
  require is_finished(grid, is_found)
  claim every cell in 0..is_found.size {
    if has_chain(grid, cell, links) { is_found[cell] }
  }

  if links > 0 { chains_are_found(grid, is_found, links - 1) }
}

proof fn all_are_found(grid: Grid, is_found: [Bool]) {
  require is_finished(grid, is_found)
  claim every cell in 0..is_found.size {
    if is_connected(grid, cell) { is_found[cell] }
  }

  prove every chain: Chain {
    every cell in 0..is_found.size {
      if has_chain(grid, cell, chain.links) { is_found[cell] }
    }
  } by {
    chains_are_found(grid, is_found, chain.links)
  }
}

// A cell with no connection isn't on the tray, and nothing that's connected is right below it.
proof fn loose_cells_have_room(grid: Grid) {
  claim every cell in 0..grid.cells.size {
    if grid.is_solid(cell) and not is_connected(grid, cell) {
      cell + grid.width < grid.cells.size and not is_connected(grid, cell + grid.width)
    }
  } by {
    holding_connects(grid, cell + grid.width)
  }
}
