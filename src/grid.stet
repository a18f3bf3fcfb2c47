// The cross-section, as square cells in rows from the top down. The tray is below the last row.

// An object is known by its position in the drawing's list of objects.
pub type Matter = air | ice | insulation | object(Size)

// `origin` is the index at which the cell was drawn. It stays with the cell when that falls, so
// whatever else is known about a cell, such as its heat, is kept by origin and never has to move.
// `has_parted` says that an earlier fall took it away from the cell that was drawn on its left.
pub data Cell { matter: Matter, origin: Size, has_parted: Bool = false }

pub spec fn Cell.is_same_part(self, other: Cell) -> Bool {
  @origin == other.origin and @matter == other.matter
}

pub data Grid { width: Size, height: Size, cells: List<Cell> }
  where width > 0 and cells.size == width * height

pub fn Grid.of(width: Size, height: Size, matter: [Matter]) -> Grid {
  require width > 0, matter.size == width * height

  cells = List.filled_by(matter.size, index => Cell { matter: matter[index], origin: index })
  Grid { width, height, cells }
}

// Beyond the drawing there's only air.
pub fn Grid.matter_at(self, x: Int, y: Int) -> Matter {
  if 0 <= x < @width and 0 <= y < @height { @cells[y * @width + x].matter } else { :air }
}

pub spec fn Grid.amount_of(self, matter: Matter) -> Int {
  @cells.count(cell => cell.matter == matter)
}

pub fn Grid.is_solid(self, index: Int) -> Bool {
  0 <= index < @cells.size and @cells[index].matter is not :air
}

// Whether two cells share a side. The end of one row doesn't meet the start of the next.
pub fn Grid.are_neighbors(self, a: Int, b: Int) -> Bool {
  claim result
    == (0 <= a < @cells.size
      and 0 <= b < @cells.size
      and (a % @width - b % @width).abs() + (a / @width - b / @width).abs() == 1)

  if not (0 <= a < @cells.size and 0 <= b < @cells.size) { return false }
  if a - b == @width or b - a == @width { return true }
  (a - b == 1 and a % @width != 0) or (b - a == 1 and b % @width != 0)
}

// The four indexes at which a neighbor may be. `are_neighbors` says which of them really are.
pub fn Grid.around(self, index: Size) -> [Int; 4] {
  [index - @width, index - 1, index + 1, index + @width]
}
