import ./sketches

fn settled(text: Str) -> Text {
  var grid = sketches.from_text(text)
  settle(edit grid)
  sketches.to_text(grid)
}

test "a loose piece falls whole, until it meets the tray or something on it" {
  expect settled("##/#./../..") == "../../##/#."
  expect settled("###/.../.../..%") == ".../.../###/..%"
  expect settled("A/./B/./#/.") == "./././A/B/#"
}

test "an overhang stays up, and so does what's frozen under it" {
  expect settled("###/#.A/#..") == "###/#.A/#.."
}

test "a corner holds nothing, and neither does the far end of a row" {
  expect settled(".#/#./#.") == "../##/#."
  expect settled("..#/#../#..") == ".../#../#.#"
}

test "an object slides past a wall or another object, and ice freezes to them" {
  expect settled("%A/%./%.") == "%./%./%A"
  expect settled("BA/B./B.") == "B./B./BA"
  expect settled("%#/%./%.") == "%#/%./%."
}

test "an object doesn't hold up the insulation that hangs below it" {
  expect settled("AA/A%/A./A.") == "AA/A./A./A%"
}

test "a piece inside another falls with it, and then on its own" {
  expect settled("%%%/%A%/%.%/%%%/...") == ".../%%%/%.%/%A%/%%%"
}

// The plain version marks what's held until nothing changes, and then redraws the rest lower down.
fn plainly_settled(take rows: List<List<Matter>>) -> List<List<Matter>> {
  loop {
    var held = Set<(Int, Int)>()
    for _ in 0..20 {
      for y, row in rows {
        for x, here in row {
          if here is :air { continue }
          if y == rows.size - 1 or held.has((x, y + 1)) { held.add((x, y)) }
          for (other_x, other_y) in [(x - 1, y), (x + 1, y), (x, y - 1)] {
            if not held.has((other_x, other_y)) { continue }
            other = rows[other_y][other_x]
            if here is :ice or other is :ice or here == other { held.add((x, y)) }
          }
        }
      }
    }

    var next = List.filled(rows.size, List.filled(4, Matter.air))
    for y, row in rows {
      for x, here in row {
        if here is not :air {
          next[if held.has((x, y)) { y } else { y + 1 }][x] = here
        }
      }
    }

    if next == rows { return rows }
    rows = next
  }
}

test "falling agrees with a plain version" (marks: sketches.Scribble) {
  var grid = sketches.from_scribble(marks)
  settle(edit grid)
  rows = List.filled_by(5, y => List.filled_by(4, x => marks[y * 4 + x].matter))
  expect grid.cells.map(cell => cell.matter) == plainly_settled(rows).flat_map(row => row)
}
