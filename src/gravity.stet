// Finds what the tray holds up, and drops the rest.
import ./grid { Grid, Matter }

part proofs/gravity

// Whether one cell can carry another that was drawn beside or below it. Ice carries whatever is
// frozen to it, and hangs from an object, but slides off insulation.
table can_carry(holder: Matter, carried: Matter) -> Bool {
  :ice         | _              => true
  :object(_)   | :ice           => true
  :object(own) | :object(other) => own == other
  :insulation  | :insulation    => true
  _            | _              => false
}

// Pieces that only meet after a fall don't freeze together.
fn were_drawn_together(grid: Grid, a: Size, b: Size) -> Bool {
  grid.cells[a].origin - grid.cells[b].origin == a - b
}

fn is_on_tray(grid: Grid, cell: Int) -> Bool {
  grid.is_solid(cell) and cell >= grid.cells.size - grid.width
}

// Whether `cell` lies on `holder`, or has been stuck to one of its sides from the start.
fn holds(grid: Grid, holder: Int, cell: Int) -> Bool {
  if not (grid.is_solid(holder) and grid.is_solid(cell)) { return false }
  if holder - cell == grid.width { return true }
  grid.are_neighbors(holder, cell)
    and were_drawn_together(grid, holder, cell)
    and can_carry(grid.cells[holder].matter, grid.cells[cell].matter)
}

// Whether a chain of `links` holds leads from the tray to `cell`.
spec fn has_chain(grid: Grid, cell: Int, links: Int) -> Bool {
  if links <= 0 { return is_on_tray(grid, cell) }
  any holder in 0..grid.cells.size {
    holds(grid, holder, cell) and has_chain(grid, holder, links - 1)
  }
}

spec data Chain { links: Int }

spec fn is_connected(grid: Grid, cell: Int) -> Bool {
  any chain: Chain { has_chain(grid, cell, chain.links) }
}

pub spec fn is_at_rest(grid: Grid) -> Bool {
  every cell in 0..grid.cells.size {
    if grid.is_solid(cell) { is_connected(grid, cell) }
  }
}

// Says for each cell whether it has a connection to the tray.
fn find_connected(grid: Grid) -> List<Bool> {
  claim result.size == grid.cells.size
  claim every cell in 0..result.size { result[cell] == is_connected(grid, cell) }

  var is_found = List.filled_by(grid.cells.size, cell => is_on_tray(grid, cell))
  var pending = List<Size>()
  for cell in 0..grid.cells.size {
    invariant every at in 0..cell {
      if is_found[at] { pending.has(at) }
    }

    invariant every at in pending { at < is_found.size and is_found[at] }

    if is_found[cell] { pending.push(cell) }
  }

  while pending.pop() is some(holder) {
    // Only connected cells are found, and each is either waiting its turn or has had it.
    invariant is_sound(grid, is_found, pending)
    invariant every at in 0..is_found.size {
      if is_found[at] { pending.has(at) or is_explored(grid, is_found, at) }
    }

    explore(grid, holder, edit is_found, edit pending)
  }

  proof all_are_found(grid, is_found)
  is_found
}

// Adds the cells that `holder` holds to the search.
fn explore(grid: Grid, holder: Size, edit is_found: List<Bool>, edit pending: List<Size>) {
  proved require is_sound(grid, is_found, pending), is_connected(grid, holder)
  claim is_sound(grid, is_found, pending) and is_explored(grid, is_found, holder)
  claim has_grown(old is_found, old pending, is_found, pending)

  proof holding_connects(grid, holder)
  for side, cell in grid.around(holder) {
    invariant is_sound(grid, is_found, pending)
    invariant every done in grid.around(holder)[..side] {
      if holds(grid, holder, done) { is_found[done] }
    }

    if holds(grid, holder, cell) and not is_found[cell] {
      is_found[cell] = true
      pending.push(cell)
    }
  }
}

// Moves all that has no connection down one row, and returns whether anything moved.
fn drop_one_row(edit grid: Grid) -> Bool {
  claim is_permutation(grid.cells, old grid.cells)
  claim grid.width == old grid.width and grid.height == old grid.height
  claim result == not is_at_rest(old grid)
  claim result or grid == old grid
  claim every cell in 0..grid.cells.size {
    if is_connected(old grid, cell) {
      grid.cells[cell] == (old grid).cells[cell]
    } else if (old grid).is_solid(cell) {
      cell + grid.width < grid.cells.size
        and grid.cells[cell + grid.width] == (old grid).cells[cell]
    }
  }

  is_held = find_connected(grid)
  proof loose_cells_have_room(grid)
  var has_moved = false
  for cell in reverse 0..grid.cells.size {
    invariant is_permutation(grid.cells, old grid.cells)
    invariant every at in 0..grid.cells.size {
      if at < cell or is_held[at] { grid.cells[at] == (old grid).cells[at] }
    }

    if grid.is_solid(cell) and not is_held[cell] {
      grid.cells.swap(cell, cell + grid.width)
      has_moved = true
    }
  }

  has_moved
}

pub fn settle(edit grid: Grid) {
  claim is_at_rest(grid)
  claim is_permutation(grid.cells, old grid.cells)
  claim grid.width == old grid.width and grid.height == old grid.height

  while drop_one_row(edit grid) {}
}

// A fall breaks nothing. Two neighbors of the same matter that were drawn together are both
// connected or both loose, so they fall as one.
pub proof fn pieces_fall_whole(grid: Grid, a: Size, b: Size) {
  require grid.are_neighbors(a, b), grid.is_solid(a), grid.cells[a].matter == grid.cells[b].matter
  require grid.cells[a].origin - grid.cells[b].origin == a - b
  claim is_connected(grid, a) == is_connected(grid, b)

  // Each of them holds the other.
  holding_connects(grid, a)
  holding_connects(grid, b)
}
