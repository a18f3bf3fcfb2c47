import ./sketches

fn settled(text: Str) -> Text {
  var grid = sketches.from_text(text)
  settle(edit grid)
  sketches.to_text(grid)
}

test "a loose piece falls whole, until it meets the tray or something on it" {
  expect settled("##/#./../..") == "../../##/#."
  expect settled("###/.../.../..%") == ".../.../###/..%"
  expect settled("A/./B/./#/.") == "./././A/B/#"
}

test "an overhang stays up, and so does what's frozen under it" {
  expect settled("###/#.A/#..") == "###/#.A/#.."
}

test "a corner holds nothing, and neither does the far end of a row" {
  expect settled(".#/#./#.") == "../#./##"
  expect settled("..#/#../#..") == ".../#../#.#"
}

test "an object slides past a wall or another object" {
  expect settled("%A/%./%.") == "%./%./%A"
  expect settled("BA/B./B.") == "B./B./BA"
}

test "ice hangs from an object and carries a patch of insulation, but slides down a wall of it" {
  expect settled("A#/A./A.") == "A#/A./A."
  expect settled("#%/#./#.") == "#%/#./#."
  expect settled("%#/%./%.") == "%./%./%#"
}

test "a falling piece doesn't freeze to what it brushes past" {
  expect settled(".#/#./#./#.") == "../#./#./##"
  expect settled(".A/#./#./#.") == "../#./#./#A"
}

test "an object doesn't hold up the insulation that hangs below it" {
  expect settled("AA/A%/A./A.") == "AA/A./A./A%"
}

test "a piece inside another falls with it, and then on its own" {
  expect settled("%%%/%A%/%.%/%%%/...") == ".../%%%/%.%/%A%/%%%"
}

// The plain version keeps the drawing as it is, and notes how far each of its cells has fallen. It
// marks what's held until nothing changes, and then lets the rest fall one row further.
fn plainly_settled(drawn: [Matter]) -> List<Matter> {
  solids = List.filled_by(20, at => at).filter(at => drawn[at] is not :air)
  var fallen = [0; 20]
  loop {
    var held = Set.of(solids.filter(at => at / 4 + fallen[at] == 4))
    for _ in solids {
      for holder in held.keys() {
        for at in solids {
          across = (at % 4 - holder % 4).abs()
          lies_on = across == 0 and at / 4 + fallen[at] + 1 == holder / 4 + fallen[holder]
          is_joined = across + (at / 4 - holder / 4).abs() == 1 and fallen[at] == fallen[holder]
          sticks = drawn[holder] is :ice
            or drawn[holder] == drawn[at]
            or (drawn[at] is :ice and drawn[holder] is not :insulation)
          if lies_on or (is_joined and sticks) { held.add(at) }
        }
      }
    }

    if held.size == solids.size { break }
    for at in solids {
      if not held.has(at) { fallen[at] += 1 }
    }
  }

  var cells = List.filled(20, Matter.air)
  for at in solids { cells[at + 4 * fallen[at]] = drawn[at] }
  cells
}

test "falling agrees with a plain version" (marks: sketches.Scribble) {
  var grid = sketches.from_scribble(marks)
  settle(edit grid)
  expect grid.cells.map(cell => cell.matter) == plainly_settled(marks.map(mark => mark.matter))
}
