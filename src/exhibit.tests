import ./drawing
import ./sketches

fn exhibit_of(text: Str) -> Exhibit { Exhibit.new(sketches.drawing_of(sketches.from_text(text))) }

const start = Milestone { time: 0s, melted_ice: 0 }

test "at the start, an object is hidden, showing or already free" {
  expect exhibit_of("###/#A#/###").fates[0] == :hidden
  expect exhibit_of("#.#/#A#/###").fates[0] == :showing(start)
  expect exhibit_of("#../#.A").fates[0] == :free(start, start)
}

test "ice at a corner, or under an object, still holds it" {
  expect exhibit_of("#./%A").fates[0] == :showing(start)
  expect exhibit_of("A/#").fates[0] == :showing(start)
}

test "ice at the far end of the row doesn't" {
  expect exhibit_of("..#/A.#").fates[0] == :free(start, start)
}

test "a sealed bubble doesn't show an object, but a hollow that frees it does" {
  expect exhibit_of("#####/#A.##/#####").fates[0] == :hidden
  expect exhibit_of("#####/#...#/#.A.#").fates[0] == :free(start, start)
}

test "an object that falls onto ice isn't released on the way" {
  expect exhibit_of("A/././#").fates[0] == :showing(start)
}

test "the object nearer the surface appears first" {
  var exhibit = exhibit_of("#######/#A#####/#######/###B###/#######/#######/#######")
  exhibit.run_until(100h)
  [:free(a_appeared, _), :free(b_appeared, b_released)] = exhibit.fates else panic("both are free")
  expect 0s < a_appeared.time < b_appeared.time < b_released.time
}

test "stopping on the way changes nothing" (marks: sketches.Scribble, minutes: u8) {
  var straight = Exhibit.new(sketches.drawing_of(sketches.from_scribble(marks)))
  var paused = copy straight
  straight.run_until(5h)
  paused.run_until(1m * Int(minutes))
  expect paused.block.elapsed <= 1m * Int(minutes)
  paused.run_until(5h)
  expect paused.fates == straight.fates and paused.block.grid == straight.block.grid
}

// The plain version looks at every pair of cells, and spreads the room's air until it stops.
fn plain_look(grid: Grid, object: Size) -> (Bool, Bool) {
  var open = Set.of([(-1, -1)])
  for _ in 0..20 {
    for y in -1..5 {
      for x in -1..5 {
        if grid.matter_at(x, y) is :air and sides(x, y).any(side => open.has(side)) {
          open.add((x, y))
        }
      }
    }
  }

  var is_bare = false, is_held = false
  for a, cell in grid.cells {
    if cell.matter != :object(object) { continue }
    if sides(a % 4, a / 4).any(side => open.has(side)) { is_bare = true }
    for b, other in grid.cells {
      if other.matter is :ice and (a % 4 - b % 4).abs() < 2 and (a / 4 - b / 4).abs() < 2 {
        is_held = true
      }
    }
  }

  (is_bare or not is_held, not is_held)
}

fn sides(x: Int, y: Int) -> [(Int, Int); 4] { [(x - 1, y), (x + 1, y), (x, y - 1), (x, y + 1)] }

test "every object appears and comes free just when a plain version says" (
  marks: sketches.Scribble,
) {
  drawn = sketches.drawing_of(sketches.from_scribble(marks), drawing.Conditions { cell_size: 100 })
  var block = Block.new(drawn)
  var appeared: [Duration?; 2] = [none, none], released: [Duration?; 2] = [none, none]
  loop {
    for object in 0..2 {
      (is_seen, is_free) = plain_look(block.grid, object)
      if is_seen and appeared[object] is none { appeared[object] = block.elapsed }
      if is_free and released[object] is none { released[object] = block.elapsed }
    }

    if not block.has_ice() { break }
    while not block.step() {}
  }

  var exhibit = Exhibit.new(drawn)
  exhibit.run_until(block.elapsed + 1h)
  expect exhibit.block.elapsed == block.elapsed
  for object, fate in exhibit.fates {
    expect fate.appearance()?.time == appeared[object] and fate.release()?.time == released[object]
  }
}
