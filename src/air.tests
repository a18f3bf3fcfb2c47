import ./sketches

fn is_center_reached(text: Str) -> Bool {
  grid = sketches.from_text(text)
  find_reached(grid)[grid.cells.size / 2]
}

test "the room's air follows a winding crack to an object" {
  expect is_center_reached("#.###/#..##/##A##/#####/#####")
  expect is_center_reached("#####/#####/##A.#/###../#####")
}

test "it doesn't pass through a corner, insulation or the tray" {
  expect not is_center_reached("#.###/#.###/##A##/#####/#####")
  expect not is_center_reached("#.###/#.###/##.##/#####/#####")
  expect not is_center_reached("...../.%%%./.%A%./.%.%./.%.%.")
}

test "it reaches all that's at the top or a side of the drawing" {
  expect find_reached(sketches.from_text("###/###")) == [true, true, true, true, false, true]
}
