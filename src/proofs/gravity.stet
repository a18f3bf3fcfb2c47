// Why the search from the tray finds exactly the cells that have a connection to it, and why
// what holds for a drop of one row holds for a whole fall.
part of gravity

// All that's on the tray has been found, all that's found is connected, and all that's pending has
// been found.
spec fn is_sound(grid: Grid, is_found: [Bool], pending: [Size]) -> Bool {
  is_found.size == grid.cells.size
    and every cell in 0..is_found.size {
      if is_found[cell] { is_connected(grid, cell) } else { not is_on_tray(grid, cell) }
    }
    and every cell in pending { cell < is_found.size and is_found[cell] }
}

// All that `holder` holds has been found.
spec fn is_explored(grid: Grid, is_found: [Bool], holder: Int) -> Bool {
  every cell in 0..is_found.size {
    if holds(grid, holder, cell) { is_found[cell] }
  }
}

// Nothing has left the search, and what has joined it is pending.
spec fn has_grown(
  was_found: [Bool],
  was_pending: [Size],
  is_found: [Bool],
  pending: [Size],
) -> Bool {
  is_found.size == was_found.size
    and every cell in was_pending { pending.has(cell) }
    and every cell in 0..is_found.size {
      if was_found[cell] { is_found[cell] } else if is_found[cell] { pending.has(cell) }
    }
}

proof fn chain_connects(grid: Grid, cell: Int, chain: Chain) {
  claim if has_chain(grid, cell, chain.links) { is_connected(grid, cell) }
}

proof fn one_hold_connects(grid: Grid, holder: Int, cell: Int) {
  require is_connected(grid, holder), holds(grid, holder, cell)
  claim is_connected(grid, cell)

  prove every chain: Chain {
    if has_chain(grid, holder, chain.links) { is_connected(grid, cell) }
  } by {
    prove has_chain(grid, holder, max(chain.links, 0))
    prove has_chain(grid, cell, max(chain.links, 0) + 1)
    chain_connects(grid, cell, Chain { links: max(chain.links, 0) + 1 })
  }
}

proof fn holding_connects(grid: Grid, holder: Int) {
  claim every cell in 0..grid.cells.size {
    if is_connected(grid, holder) and holds(grid, holder, cell) { is_connected(grid, cell) }
  } by {
    one_hold_connects(grid, holder, cell)
  }
}

spec fn is_finished(grid: Grid, is_found: [Bool]) -> Bool {
  is_found.size == grid.cells.size and every cell in 0..is_found.size {
    if is_found[cell] { is_explored(grid, is_found, cell) } else { not is_on_tray(grid, cell) }
  }
}

proof fn chains_are_found(grid: Grid, is_found: [Bool], links: Int) {
  require is_finished(grid, is_found)
  claim every cell in 0..is_found.size {
    if has_chain(grid, cell, links) { is_found[cell] }
  }

  if links > 0 { chains_are_found(grid, is_found, links - 1) }
}

proof fn all_are_found(grid: Grid, is_found: [Bool]) {
  require is_finished(grid, is_found)
  claim every cell in 0..is_found.size {
    if is_connected(grid, cell) { is_found[cell] }
  }

  prove every chain: Chain {
    every cell in 0..is_found.size {
      if has_chain(grid, cell, chain.links) { is_found[cell] }
    }
  } by {
    chains_are_found(grid, is_found, chain.links)
  }
}

spec fn has_same_holds(one: Grid, other: Grid) -> Bool {
  one.cells.size == other.cells.size
    and every cell: Int { is_on_tray(one, cell) == is_on_tray(other, cell) }
    and every holder: Int, cell: Int { holds(one, holder, cell) == holds(other, holder, cell) }
}

proof fn same_holds_connect_alike(one: Grid, other: Grid, cell: Int) {
  require has_same_holds(one, other)
  claim is_connected(one, cell) == is_connected(other, cell)
}

// A cell with no connection isn't on the tray, and nothing that's connected is right below it.
proof fn loose_cells_have_room(grid: Grid) {
  claim every cell in 0..grid.cells.size {
    if grid.is_solid(cell) and not is_connected(grid, cell) {
      cell + grid.width < grid.cells.size and not is_connected(grid, cell + grid.width)
    }
  } by {
    holding_connects(grid, cell + grid.width)
  }
}

proof fn drops_are_a_fall(before: Grid, after: Grid, fall: Fall) {
  claim if is_after_drops(before, after, fall.drops) { has_fallen(before, after) }
}

proof fn fall_goes_on(start: Grid, before: Grid, after: Grid) {
  require has_fallen(start, before), is_one_drop(before, after)
  claim has_fallen(start, after)

  prove every fall: Fall {
    if is_after_drops(start, before, fall.drops) { has_fallen(start, after) }
  } by {
    prove is_after_drops(start, before, max(fall.drops, 0))
    prove is_after_drops(start, after, max(fall.drops, 0) + 1)
    drops_are_a_fall(start, after, Fall { drops: max(fall.drops, 0) + 1 })
  }
}

// Every cell of a chain is connected, so a drop moves none of them.
proof fn chain_survives_drop(before: Grid, after: Grid, cell: Int, chain: Chain) {
  require is_one_drop(before, after), has_chain(before, cell, chain.links)
  claim has_chain(after, cell, chain.links)
  decreases max(chain.links, 0)

  if chain.links > 0 {
    prove every holder in 0..before.cells.size {
      if holds(before, holder, cell) and has_chain(before, holder, chain.links - 1) {
        has_chain(after, cell, chain.links)
      }
    } by {
      chain_survives_drop(before, after, holder, Chain { links: chain.links - 1 })
    }
  }
}

proof fn connection_survives_drop(before: Grid, after: Grid, cell: Int) {
  require is_one_drop(before, after), is_connected(before, cell)
  claim is_connected(after, cell)

  prove every chain: Chain {
    if has_chain(before, cell, chain.links) { is_connected(after, cell) }
  } by {
    chain_survives_drop(before, after, cell, chain)
  }
}

proof fn stays_through_drops(before: Grid, after: Grid, cell: Size, drops: Int) {
  require is_after_drops(before, after, drops), cell < before.cells.size, is_connected(before, cell)
  claim after.cells.get(cell) == before.cells[cell] and is_connected(after, cell)
  decreases max(drops, 0)

  if drops > 0 {
    prove every between: Grid {
      if is_after_drops(before, between, drops - 1) and is_one_drop(between, after) {
        after.cells.get(cell) == before.cells[cell] and is_connected(after, cell)
      }
    } by {
      stays_through_drops(before, between, cell, drops - 1)
      connection_survives_drop(between, after, cell)
    }
  }
}

// A solid cell and itself, or two neighbors of the same matter that were drawn together.
spec fn are_one_piece(grid: Grid, a: Int, b: Int) -> Bool {
  0 <= a < grid.cells.size
    and 0 <= b < grid.cells.size
    and grid.is_solid(a)
    and (a == b or grid.are_neighbors(a, b))
    and grid.cells[a].matter == grid.cells[b].matter
    and grid.cells[a].origin - grid.cells[b].origin == a - b
}

spec fn have_sunk_alike(before: Grid, after: Grid, a: Int, b: Int) -> Bool {
  after.width == before.width
    and after.cells.size == before.cells.size
    and any rows in 0..before.cells.size {
      has_sunk(before, after, a, rows)
        and has_sunk(before, after, b, rows)
        and are_one_piece(after, a + rows * before.width, b + rows * before.width)
    }
}

proof fn piece_survives_drop(before: Grid, after: Grid, a: Size, b: Size) {
  require is_one_drop(before, after), are_one_piece(before, a, b)

  spec shift = if is_connected(before, a) { 0 } else { before.width }
  claim are_one_piece(after, a + shift, b + shift)
  claim after.cells[a + shift] == before.cells[a] and after.cells[b + shift] == before.cells[b]

  if a != b { pieces_fall_whole(before, a, b) }

  // A cell that drops stays in its column, so the two are still neighbors.
  prove (a + before.width) % before.width == a % before.width
}

proof fn sink_alike_once_more(start: Grid, before: Grid, after: Grid, a: Size, b: Size) {
  require have_sunk_alike(start, before, a, b), is_one_drop(before, after)
  claim have_sunk_alike(start, after, a, b)

  prove every rows in 0..start.cells.size {
    if has_sunk(start, before, a, rows)
        and has_sunk(start, before, b, rows)
        and are_one_piece(before, a + rows * start.width, b + rows * start.width) {
      have_sunk_alike(start, after, a, b)
    }
  } by {
    piece_survives_drop(before, after, a + rows * start.width, b + rows * start.width)
    spec now = if is_connected(before, a + rows * start.width) { rows } else { rows + 1 }
    prove has_sunk(start, after, a, now) and has_sunk(start, after, b, now)
  }
}

proof fn sink_alike_through_drops(before: Grid, after: Grid, a: Size, b: Size, drops: Int) {
  require is_after_drops(before, after, drops), are_one_piece(before, a, b)
  claim have_sunk_alike(before, after, a, b)
  decreases max(drops, 0)

  if drops > 0 {
    prove every between: Grid {
      if is_after_drops(before, between, drops - 1) and is_one_drop(between, after) {
        have_sunk_alike(before, after, a, b)
      }
    } by {
      sink_alike_through_drops(before, between, a, b, drops - 1)
      sink_alike_once_more(before, between, after, a, b)
    }
  }
}

proof fn sink_alike(before: Grid, after: Grid, a: Size, b: Size) {
  require has_fallen(before, after), are_one_piece(before, a, b)
  claim have_sunk_alike(before, after, a, b)

  prove every fall: Fall {
    if is_after_drops(before, after, fall.drops) { have_sunk_alike(before, after, a, b) }
  } by {
    sink_alike_through_drops(before, after, a, b, fall.drops)
  }
}
