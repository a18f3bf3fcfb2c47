// Finds what the tray holds up, and drops the rest.
import ./grid { Cell, Grid, Matter }

part proofs/gravity

// Whether one cell can carry another that was drawn beside or below it. Ice carries whatever is
// frozen to it, and hangs from an object, but slides off insulation.
table can_carry(holder: Matter, carried: Matter) -> Bool {
  :ice         | _              => true
  :object(_)   | :ice           => true
  :object(own) | :object(other) => own == other
  :insulation  | :insulation    => true
  _            | _              => false
}

// Pieces that only meet after a fall don't freeze together.
fn were_drawn_together(grid: Grid, a: Size, b: Size) -> Bool {
  grid.cells[a].origin - grid.cells[b].origin == a - b
}

// Ice that has slid off insulation doesn't take hold of it again, even if the insulation catches
// up.
fn has_slid_off(grid: Grid, holder: Size, cell: Size) -> Bool {
  grid.cells[cell].matter is :insulation
    and grid.cells[holder].matter is :ice
    and (holder - cell).abs() == 1
    and grid.cells[max(holder, cell)].has_parted
}

fn is_on_tray(grid: Grid, cell: Int) -> Bool {
  grid.is_solid(cell) and cell >= grid.cells.size - grid.width
}

// Whether `cell` lies on `holder`, or has been stuck to one of its sides from the start.
fn holds(grid: Grid, holder: Int, cell: Int) -> Bool {
  if not (grid.is_solid(holder) and grid.is_solid(cell)) { return false }
  if holder - cell == grid.width { return true }
  grid.are_neighbors(holder, cell)
    and were_drawn_together(grid, holder, cell)
    and can_carry(grid.cells[holder].matter, grid.cells[cell].matter)
    and not has_slid_off(grid, holder, cell)
}

// Whether a chain of `links` holds leads from the tray to `cell`.
spec fn has_chain(grid: Grid, cell: Int, links: Int) -> Bool {
  if links <= 0 { return is_on_tray(grid, cell) }
  any holder in 0..grid.cells.size {
    holds(grid, holder, cell) and has_chain(grid, holder, links - 1)
  }
}

spec data Chain { links: Int }

spec fn is_connected(grid: Grid, cell: Int) -> Bool {
  any chain: Chain { has_chain(grid, cell, chain.links) }
}

pub spec fn is_at_rest(grid: Grid) -> Bool {
  every cell in 0..grid.cells.size {
    if grid.is_solid(cell) { is_connected(grid, cell) }
  }
}

// Says for each cell whether it has a connection to the tray.
fn find_connected(grid: Grid) -> List<Bool> {
  claim result.size == grid.cells.size
  claim every cell in 0..result.size { result[cell] == is_connected(grid, cell) }

  var is_found = List.filled_by(grid.cells.size, cell => is_on_tray(grid, cell))
  var pending = List<Size>()
  for cell in 0..grid.cells.size {
    invariant every at in 0..cell {
      if is_found[at] { pending.has(at) }
    }

    if is_found[cell] { pending.push(cell) }
  }

  while pending.pop() is some(holder) {
    // Only connected cells are found, and each is either waiting its turn or has had it.
    invariant is_sound(grid, is_found, pending)
    invariant every at in 0..is_found.size {
      if is_found[at] { pending.has(at) or is_explored(grid, is_found, at) }
    }

    explore(grid, holder, edit is_found, edit pending)
  }

  proof all_are_found(grid, is_found)
  is_found
}

// Adds the cells that `holder` holds to the search.
fn explore(grid: Grid, holder: Size, edit is_found: List<Bool>, edit pending: List<Size>) {
  proved require is_sound(grid, is_found, pending), is_connected(grid, holder)
  claim is_sound(grid, is_found, pending) and is_explored(grid, is_found, holder)
  claim has_grown(old is_found, old pending, is_found, pending)

  proof holding_connects(grid, holder)
  for side, cell in grid.around(holder) {
    invariant is_sound(grid, is_found, pending)
    invariant every done in grid.around(holder)[..side] {
      if holds(grid, holder, done) { is_found[done] }
    }

    if holds(grid, holder, cell) and not is_found[cell] {
      is_found[cell] = true
      pending.push(cell)
    }
  }
}

spec fn is_rearranged(before: Grid, after: Grid) -> Bool {
  after.width == before.width
    and after.height == before.height
    and is_permutation(after.cells, before.cells)
}

// All that had a connection is where it was, and all that had none is one row lower.
spec fn is_one_drop(before: Grid, after: Grid) -> Bool {
  is_rearranged(before, after) and every cell in 0..before.cells.size {
    if is_connected(before, cell) {
      after.cells[cell] == before.cells[cell]
    } else if before.is_solid(cell) {
      cell + before.width < before.cells.size
        and after.cells[cell + before.width] == before.cells[cell]
    }
  }
}

spec fn is_after_drops(before: Grid, after: Grid, drops: Int) -> Bool {
  if drops <= 0 { return after == before }
  any between: Grid {
    is_after_drops(before, between, drops - 1) and is_one_drop(between, after)
  }
}

spec data Fall { drops: Int }

// Whether `after` comes from `before` by such drops, and in no other way.
pub spec fn has_fallen(before: Grid, after: Grid) -> Bool {
  any fall: Fall { is_after_drops(before, after, fall.drops) }
}

// Moves all that has no connection down one row, and returns whether anything moved.
fn drop_one_row(edit grid: Grid) -> Bool {
  claim is_one_drop(old grid, grid)
  claim result == not is_at_rest(old grid)
  claim result or grid == old grid

  is_held = find_connected(grid)
  proof loose_cells_have_room(grid)
  var has_moved = false
  for cell in reverse 0..grid.cells.size {
    invariant is_permutation(grid.cells, old grid.cells)
    invariant every at in 0..grid.cells.size {
      if at < cell or is_held[at] { grid.cells[at] == (old grid).cells[at] }
    }

    if grid.is_solid(cell) and not is_held[cell] {
      grid.cells.swap(cell, cell + grid.width)
      has_moved = true
    }
  }

  has_moved
}

// Marks the cells that earlier falls have parted, before the next can bring them level again. No
// two cells part and meet again in a single fall, since whatever stops stays where it is.
pub fn with_partings(take grid: Grid) -> Grid {
  claim result.width == (old grid).width and result.height == (old grid).height
  claim result.cells.size == (old grid).cells.size and every index, was in (old grid).cells {
    result.cells[index]
      == Cell { ..was, has_parted: was.has_parted or is_apart_from_left(old grid, index) }
  }

  claim every wanted: Cell {
    result.cells.count(cell => cell.is_same_part(wanted))
      == (old grid).cells.count(cell => cell.is_same_part(wanted))
  }

  for index in 0..grid.cells.size {
    if is_apart_from_left(grid, index) { grid.cells[index].has_parted = true }
  }

  grid
}

fn is_apart_from_left(grid: Grid, cell: Size) -> Bool {
  cell > 0 and not were_drawn_together(grid, cell - 1, cell)
}

pub fn settle(edit grid: Grid) {
  spec start = with_partings(old grid)
  claim has_fallen(start, grid) and is_at_rest(grid)
  claim is_permutation(grid.cells, start.cells)
  claim grid.width == old grid.width and grid.height == old grid.height

  grid = with_partings(grid)
  loop {
    // All that has happened so far is a run of one-row drops.
    invariant has_fallen(start, grid)

    spec before = grid
    if not drop_one_row(edit grid) { return }
    proof fall_goes_on(start, before, grid)
  }
}

// Marking those cells neither gives a connection nor takes one away.
pub proof fn partings_keep_connections(grid: Grid, cell: Int) {
  claim is_connected(with_partings(grid), cell) == is_connected(grid, cell)

  same_holds_connect_alike(with_partings(grid), grid, cell)
}

// A fall breaks nothing. Two neighbors of the same matter that were drawn together are both
// connected or both loose, so they fall as one.
pub proof fn pieces_fall_whole(grid: Grid, a: Size, b: Size) {
  require grid.are_neighbors(a, b), grid.is_solid(a), grid.cells[a].matter == grid.cells[b].matter
  require grid.cells[a].origin - grid.cells[b].origin == a - b
  claim is_connected(grid, a) == is_connected(grid, b)

  // Each of them holds the other.
  holding_connects(grid, a)
  holding_connects(grid, b)
}

// However long a fall goes on, what had a connection at its start never moves.
pub proof fn connected_cells_stay(before: Grid, after: Grid, cell: Size) {
  require has_fallen(before, after), cell < before.cells.size, is_connected(before, cell)
  claim after.cells.get(cell) == before.cells[cell]

  prove every fall: Fall {
    if is_after_drops(before, after, fall.drops) { after.cells.get(cell) == before.cells[cell] }
  } by {
    stays_through_drops(before, after, cell, fall.drops)
  }
}

// Whether what was at `cell` is now `rows` further down the same column.
spec fn has_sunk(before: Grid, after: Grid, cell: Int, rows: Int) -> Bool {
  to = cell + rows * before.width
  rows >= 0
    and 0 <= cell < before.cells.size
    and 0 <= to < after.cells.size
    and after.cells[to] == before.cells[cell]
}

// Nothing rises, goes sideways or is lost.
pub proof fn cells_fall_straight_down(before: Grid, after: Grid, cell: Size) {
  require has_fallen(before, after), before.is_solid(cell)
  claim any rows in 0..before.cells.size { has_sunk(before, after, cell, rows) }

  sink_alike(before, after, cell, cell)
}

// When a fall is over, two neighbors that were drawn as one piece have come down equally far.
pub proof fn pieces_land_whole(before: Grid, after: Grid, a: Size, b: Size) {
  require has_fallen(before, after), before.are_neighbors(a, b), before.is_solid(a)
  require before.cells[a].matter == before.cells[b].matter
  require before.cells[a].origin - before.cells[b].origin == a - b
  claim any rows in 0..before.cells.size {
    has_sunk(before, after, a, rows) and has_sunk(before, after, b, rows)
  }

  sink_alike(before, after, a, b)
}
