import ./drawing
import ./sketches

fn exhibit_of(text: Str) -> Exhibit { Exhibit.new(sketches.drawing_of(sketches.from_text(text))) }

const start = Milestone { time: 0s, melted_ice: 0 }

test "at the start, an object is hidden, showing or already free" {
  expect exhibit_of("###/#A#/###").fates[0] == :hidden
  expect exhibit_of("#.#/#A#/###").fates[0] == :showing(start)
  expect exhibit_of("#../#.A").fates[0] == :free(start, start)
}

test "ice at a corner, or under an object, still holds it" {
  expect exhibit_of("#./%A").fates[0] == :showing(start)
  expect exhibit_of("A/#").fates[0] == :showing(start)
}

test "ice at the far end of the row doesn't" {
  expect exhibit_of("..#/A.#").fates[0] == :free(start, start)
}

test "a sealed bubble doesn't show an object, and nor does a hollow in which no ice touches it" {
  expect exhibit_of("#####/#A.##/#####").fates[0] == :hidden
  expect exhibit_of("#####/#...#/#.A.#").fates[0] == :hidden
}

test "an object that ice falls around is sealed in, though it was drawn in the open" {
  expect exhibit_of("#####/#...#/#...#/...../..A..").fates[0] == :hidden
}

test "an object that falls onto ice isn't released on the way" {
  expect exhibit_of("A/././#").fates[0] == :showing(start)
}

test "the object nearer the surface appears first" {
  var exhibit = exhibit_of("#######/#A#####/#######/###B###/#######/#######/#######")
  exhibit.run_until(100h)
  [:free(a_appeared, _), :free(b_appeared, b_released)] = exhibit.fates else panic("both are free")
  expect 0s < a_appeared.time < b_appeared.time < b_released.time
}

test "stopping on the way changes nothing" (marks: sketches.Scribble, minutes: u8) {
  var straight = Exhibit.new(sketches.drawing_of(sketches.from_scribble(marks)))
  var paused = copy straight
  straight.run_until(5h)
  paused.run_until(1m * Int(minutes))
  expect paused.block.elapsed <= 1m * Int(minutes)
  paused.run_until(5h)
  expect paused.fates == straight.fates and paused.block.grid == straight.block.grid
}

// The places that can be come to from the room, which is spread until it stops.
fn plain_spread(grid: Grid, is_passable: fn(Matter) -> Bool) -> Set<(Int, Int)> {
  var open = Set.of([(-1, -1)])
  loop {
    known = open.size
    for y in -1..grid.height {
      for x in -1..=grid.width {
        if is_passable(grid.matter_at(x, y)) and sides(x, y).any(side => open.has(side)) {
          open.add((x, y))
        }
      }
    }

    if open.size == known { return open }
  }
}

// Whether the object can be seen, and whether it's free. This looks at every pair of cells.
fn plain_look(grid: Grid, object: Size) -> (Bool, Bool) {
  room_air = plain_spread(grid, matter => matter is :air)
  unsealed = plain_spread(grid, matter => matter is not :ice)
  var is_bare = false, has_way = false, has_ice_on_it = false
  for a, cell in grid.cells {
    if cell.matter != :object(object) { continue }
    (x, y) = (a % grid.width, a / grid.width)
    if sides(x, y).any(side => room_air.has(side)) { is_bare = true }
    if unsealed.has((x, y)) { has_way = true }
    for b, other in grid.cells {
      is_near = (x - b % grid.width).abs() < 2 and (y - b / grid.width).abs() < 2
      if other.matter is :ice and is_near { has_ice_on_it = true }
    }
  }

  is_free = has_way and not has_ice_on_it
  (is_bare or is_free, is_free)
}

fn sides(x: Int, y: Int) -> [(Int, Int); 4] { [(x - 1, y), (x + 1, y), (x, y - 1), (x, y + 1)] }

fn melt_beside_plain_version(grid: Grid) {
  drawn = sketches.drawing_of(grid, drawing.Conditions { cell_size: 100 })
  var block = Block.new(drawn)
  var appeared: [Duration?; 2] = [none, none], released: [Duration?; 2] = [none, none]
  loop {
    for object in 0..2 {
      (is_seen, is_free) = plain_look(block.grid, object)
      if is_seen and appeared[object] is none { appeared[object] = block.elapsed }
      if is_free and released[object] is none { released[object] = block.elapsed }
    }

    if not block.has_ice() { break }
    while not block.step() {}
  }

  var exhibit = Exhibit.new(drawn)
  exhibit.run_until(block.elapsed + 1h)
  expect exhibit.block.elapsed == block.elapsed
  for object, fate in exhibit.fates {
    expect fate.appearance()?.time == appeared[object] and fate.release()?.time == released[object]
  }
}

test "every object appears and comes free just when a plain version says" (
  marks: sketches.Scribble,
) {
  melt_beside_plain_version(sketches.from_scribble(marks))
}

type Wrapping = sketches.Mark where it is not :ice | :first_object

// The first object is wrapped, so that no ice touches it. Around that is a ring of anything, and
// then ice on all sides but the tray's.
test "so does one that's wrapped in anything, inside a block" (
  wrapping: [Wrapping; 8],
  ring: [sketches.Mark; 16],
) {
  var inner = wrapping.map(mark => mark.matter), outer = ring.map(mark => mark.matter)
  var matter = List<Matter>()
  for y in -3..=2 {
    for x in -3..=3 {
      matter.push(match max(x.abs(), y.abs()) {
        0 => :object(0)
        1 => inner.remove(0)
        2 => outer.remove(0)
        else => :ice
      })
    }
  }

  melt_beside_plain_version(Grid.of(7, 6, matter))
}
