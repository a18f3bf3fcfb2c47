// What's against an object: whether ice touches it or seals it in, and whether the room reaches it.
import ./air
import ./grid { Grid }

// Whether there's no way from the object to the room that avoids ice.
pub spec fn is_sealed_in(grid: Grid, object: Int) -> Bool {
  every index, cell in grid.cells {
    if cell.matter is :object(found) and found == object { not air.has_way_out(grid, index) }
  }
}

// Whether any cell of ice shares a side or a corner with any cell of the object.
pub spec fn touches_ice(grid: Grid, object: Int) -> Bool {
  any y in 0..grid.height {
    any x in 0..grid.width {
      grid.matter_at(x, y) is :object(found) and found == object and is_near_ice(grid, x, y)
    }
  }
}

spec fn is_near_ice(grid: Grid, x: Int, y: Int) -> Bool {
  any ice_y in 0..grid.height {
    any ice_x in 0..grid.width {
      grid.matter_at(ice_x, ice_y) is :ice and (ice_x - x).abs() <= 1 and (ice_y - y).abs() <= 1
    }
  }
}

pub fn is_touched(grid: Grid, object: Size) -> Bool {
  claim result == touches_ice(grid, object)

  for y in 0..grid.height {
    for x in 0..grid.width {
      if grid.matter_at(x, y) == :object(object) and has_ice_around(grid, x, y) { return true }
    }
  }

  false
}

fn has_ice_around(grid: Grid, x: Size, y: Size) -> Bool {
  claim result == is_near_ice(grid, x, y)

  for near_y in y - 1..y + 2 {
    for near_x in x - 1..x + 2 {
      if grid.matter_at(near_x, near_y) is :ice { return true }
    }
  }

  false
}

// `is_reached` is an answer from `air.find_reached`.
pub fn is_any_part_reached(grid: Grid, object: Size, is_reached: [Bool]) -> Bool {
  for index, cell in grid.cells {
    if cell.matter == :object(object) and is_reached[index] { return true }
  }

  false
}
