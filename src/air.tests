import ./sketches

fn is_center_reached(text: Str, barrier: Barrier = :any_solid) -> Bool {
  grid = sketches.from_text(text)
  find_reached(grid, barrier)[grid.cells.size / 2]
}

test "the room's air follows a winding crack to an object" {
  expect is_center_reached("#.###/#..##/##A##/#####/#####")
  expect is_center_reached("#####/#####/##A.#/###../#####")
}

test "the room's air doesn't pass through a corner, insulation or the tray" {
  expect not is_center_reached("#.###/#.###/##A##/#####/#####")
  expect not is_center_reached("#.###/#.###/##.##/#####/#####")
  expect not is_center_reached("...../.%%%./.%A%./.%.%./.%.%.")
}

test "the room's air reaches all that's at the top or a side of the drawing" {
  expect find_reached(sketches.from_text("###/###"), :any_solid)
    == [true, true, true, true, false, true]
}

test "a way to the room goes through air, insulation and objects, to the top or either side" {
  expect is_center_reached("#%###/#B.##/##A##/#####/#####", :ice)
  expect is_center_reached("#####/#####/B%A##/#####/#####", :ice)
  expect is_center_reached("#####/#####/##A##/##.%B/#####", :ice)
}

test "a way to the room doesn't go by a corner, or out through the tray" {
  expect not is_center_reached("#%###/#%###/##A##/#####/#####", :ice)
  expect not is_center_reached("#####/#####/##A##/##%##/#...#", :ice)
}
