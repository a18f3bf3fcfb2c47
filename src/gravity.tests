import random
import ./sketches

fn settled(text: Str) -> Text {
  var grid = sketches.from_text(text)
  settle(edit grid)
  sketches.to_text(grid)
}

test "a loose piece falls whole, until it meets the tray or something on it" {
  expect settled("##/#./../..") == "../../##/#."
  expect settled("###/.../.../..%") == ".../.../###/..%"
  expect settled("A/./B/./#/.") == "./././A/B/#"
}

test "an overhang stays up, and so does what's frozen under it" {
  expect settled("###/#.A/#..") == "###/#.A/#.."
}

test "a corner holds nothing, and neither does the far end of a row" {
  expect settled(".#/#./#.") == "../#./##"
  expect settled("..#/#../#..") == ".../#../#.#"
}

test "an object slides past a wall or another object" {
  expect settled("%A/%./%.") == "%./%./%A"
  expect settled("BA/B./B.") == "B./B./BA"
}

test "ice hangs from an object and carries a patch of insulation, but slides down a wall of it" {
  expect settled("A#/A./A.") == "A#/A./A."
  expect settled("#%/#./#.") == "#%/#./#."
  expect settled("%#/%./%.") == "%./%./%#"
}

test "a falling piece doesn't freeze to what it brushes past" {
  expect settled(".#/#./#./#.") == "../#./#./##"
  expect settled(".A/#./#./#.") == "../#./#./#A"
}

test "an object doesn't hold up the insulation that hangs below it" {
  expect settled("AA/A%/A./A.") == "AA/A./A./A%"
}

test "a piece inside another falls with it, and then on its own" {
  expect settled("%%%/%A%/%.%/%%%/...") == ".../%%%/%.%/%A%/%%%"
}

// The plain version keeps the drawing as it is, and notes how far each of its cells has fallen.
// `joints` are the pairs of cells that have shared a side ever since they were drawn.
type PlainPile { drawn: List<Matter>, fallen: [Int; 20] = [0; 20], joints: Set<(Int, Int)> = Set() }

fn PlainPile.new(drawn: [Matter]) -> PlainPile {
  var pile = PlainPile { drawn }
  for a in 0..20 {
    for b in 0..20 {
      if (a % 4 - b % 4).abs() + (a / 4 - b / 4).abs() == 1 { pile.joints.add((a, b)) }
    }
  }

  pile
}

fn PlainPile.place(self, at: Int) -> Int { at + 4 * @fallen[at] }

// Marks what's held until nothing changes, and then lets the rest fall one row further.
fn PlainPile.settle(edit self) {
  solids = List.filled_by(20, at => Int(at)).filter(at => @drawn[at] is not :air)
  loop {
    var held = Set.of(solids.filter(at => @place(at) >= 16)), pending = held.keys()
    while pending.pop() is some(holder) {
      for at in solids {
        lies_on = @place(at) + 4 == @place(holder)
        sticks = @drawn[holder] is :ice
          or @drawn[holder] == @drawn[at]
          or (@drawn[at] is :ice and @drawn[holder] is not :insulation)
        if not held.has(at) and (lies_on or (sticks and @joints.has((holder, at)))) {
          held.add(at)
          pending.push(at)
        }
      }
    }

    if held.size == solids.size { return }
    for at in solids {
      if not held.has(at) { @fallen[at] += 1 }
    }

    @joints.retain(((a, b)) => held.has(a) == held.has(b))
  }
}

fn PlainPile.cells(self) -> List<Matter> {
  var cells = List.filled(20, Matter.air)
  for at, matter in @drawn {
    if matter is not :air { cells[@place(at)] = matter }
  }

  cells
}

// Lets the drawing fall, and then takes its ice away a cell at a time, in a random order.
fn fall_beside_plain_version(drawn: [Matter], edit rng: random.Rng) {
  var grid = Grid.of(4, 5, drawn), plain = PlainPile(drawn)
  loop {
    settle(edit grid)
    plain.settle()
    expect grid.cells.map(cell => cell.matter) == plain.cells()

    frozen = List.filled_by(20, at => at).filter(at => plain.drawn[at] is :ice)
    melting = rng.choice(frozen) else return
    plain.drawn[melting] = :air
    grid.cells[plain.place(melting)].matter = :air
  }
}

test "every fall agrees with a plain version, in whatever order the ice melts" (
  marks: sketches.Scribble,
  seed: u64,
) {
  var rng = random.new(seed)
  fall_beside_plain_version(marks.map(mark => mark.matter), edit rng)
}

// Pieces part and meet again more often in these than in scribbles.
test "a thousand blocks that are mostly ice and insulation fall as a plain version says" {
  var rng = random.new(1)
  mix = [Matter.ice, :ice, :ice, :ice, :insulation, :insulation, :air, :air, :object(0)]
  for _ in 0..1000 {
    var drawn = List<Matter>()
    for _ in 0..20 { drawn.push(mix[rng.below(mix.size)]) }
    fall_beside_plain_version(drawn, edit rng)
  }
}
