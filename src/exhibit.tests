import random
import ./drawing
import ./grid { Matter }
import ./hours { Hours }
import ./sketches

fn exhibit_of(text: Str) -> Exhibit { Exhibit.new(sketches.drawing_of(sketches.from_text(text))) }

const start = Milestone { time: 0s, melted_ice: 0 }

test "at the start, an object is hidden, showing or already free" {
  expect exhibit_of("###/#A#/###").fates[0] == :hidden
  expect exhibit_of("#.#/#A#/###").fates[0] == :showing(start)
  expect exhibit_of("#../#.A").fates[0] == :free(start, start)
}

test "ice at a corner, or under an object, still holds it" {
  expect exhibit_of("#./%A").fates[0] == :showing(start)
  expect exhibit_of("A/#").fates[0] == :showing(start)
}

test "ice at the far end of its row doesn't hold an object" {
  expect exhibit_of("..#/A.#").fates[0] == :free(start, start)
}

test "a sealed bubble doesn't show an object, and nor does a hollow in which no ice touches it" {
  expect exhibit_of("#####/#A.##/#####").fates[0] == :hidden
  expect exhibit_of("#####/#...#/#.A.#").fates[0] == :hidden
}

test "an object that ice falls around is sealed in, though it was drawn in the open" {
  expect exhibit_of("#####/#...#/#...#/...../..A..").fates[0] == :hidden
}

test "an object that falls onto ice isn't released on the way" {
  expect exhibit_of("A/././#").fates[0] == :showing(start)
}

fn collected(text: Str) -> Exhibit {
  Exhibit.new(Drawing { ..sketches.drawing_of(sketches.from_text(text)), collects: true })
}

const taken_at_start = Fate.taken(start, start, start)

test "a pickup can uncover another find, which is picked up at the same time" {
  exhibit = collected("%%.../%BA.#")
  expect exhibit.fates == [taken_at_start, taken_at_start]
  expect sketches.to_text(exhibit.block.grid) == "%%.../%...#"
}

test "finds that qualify go together, before what one held up can fall on the other" {
  exhibit = collected(each("###/%../A.B", "###/%../B.A"))
  expect exhibit.fates == [taken_at_start, taken_at_start]
  expect sketches.to_text(exhibit.block.grid) == ".../###/%.."
}

test "a pickup can drop ice against a wrapped find, whose release still stands" {
  exhibit = collected(".#../.%../.A%./.AB%")
  expect exhibit.fates == [taken_at_start, :free(start, start)]
  expect sketches.to_text(exhibit.block.grid) == "..../..../.#%./.%B%"
}

test "the object nearer the surface appears first" {
  var exhibit = exhibit_of("#######/#A#####/#######/###B###/#######/#######/#######")
  exhibit.run_until(100h)
  [:free(a_appeared, _), :free(b_appeared, b_released)] = exhibit.fates else panic("both are free")
  expect 0s < a_appeared.time < b_appeared.time < b_released.time
}

test "stopping on the way changes nothing" (marks: sketches.Scribble, minutes: u8) {
  var straight = Exhibit.new(sketches.drawing_of(sketches.from_scribble(marks)))
  var paused = copy straight
  straight.run_until(5h)
  paused.run_until(1m * Int(minutes))
  expect paused.block.elapsed <= 1m * Int(minutes)
  paused.run_until(5h)
  expect paused.fates == straight.fates and paused.block.grid == straight.block.grid
}

// The places that can be come to from the room, which is spread until it stops.
fn plain_spread(grid: Grid, is_passable: fn(Matter) -> Bool) -> Set<(Int, Int)> {
  var open = Set.of([(-1, -1)])
  loop {
    known = open.size
    for y in -1..grid.height {
      for x in -1..=grid.width {
        if is_passable(grid.matter_at(x, y)) and sides(x, y).any(side => open.has(side)) {
          open.add((x, y))
        }
      }
    }

    if open.size == known { return open }
  }
}

// Whether the object can be seen, whether it's free, and whether it can be picked up. This looks at
// every pair of cells.
fn plain_look(grid: Grid, object: Size) -> (Bool, Bool, Bool) {
  room_air = plain_spread(grid, matter => matter is :air)
  unsealed = plain_spread(grid, matter => matter is not :ice)
  var is_bare = false, has_way = false, has_ice_on_it = false
  for a, cell in grid.cells {
    if cell.matter != :object(object) { continue }
    (x, y) = (a % grid.width, a / grid.width)
    if sides(x, y).any(side => room_air.has(side)) { is_bare = true }
    if unsealed.has((x, y)) { has_way = true }
    for b, other in grid.cells {
      is_near = (x - b % grid.width).abs() < 2 and (y - b / grid.width).abs() < 2
      if other.matter is :ice and is_near { has_ice_on_it = true }
    }
  }

  is_free = has_way and not has_ice_on_it
  (is_bare or is_free, is_free, is_bare and not has_ice_on_it)
}

fn sides(x: Int, y: Int) -> [(Int, Int); 4] { [(x - 1, y), (x + 1, y), (x, y - 1), (x, y + 1)] }

// The ice melts only if the night lets it.
type Day = Hours where it.night >= 10

fn melt_beside_plain_version(grid: Grid, hours: Day? = none, collects: Bool = false) {
  var drawn = sketches.drawing_of(grid, drawing.Conditions { cell_size: 100 })
  (drawn.hours, drawn.collects) = (hours, collects)
  var block = Block.new(drawn), door_changes = List<Duration>()
  var appeared: [Duration?; 2] = [none, none], released: [Duration?; 2] = [none, none]
  var picked_up: [Duration?; 2] = [none, none]
  loop {
    is_open = sketches.is_open(drawn, block.elapsed)
    var is_taken = [false, false]
    for object in 0..2 {
      (is_seen, is_free, is_in_reach) = plain_look(block.grid, object)
      if is_seen and appeared[object] is none { appeared[object] = block.elapsed }
      if is_free and released[object] is none { released[object] = block.elapsed }
      is_taken[object] = collects and is_open and is_in_reach
      if is_taken[object] { picked_up[object] = block.elapsed }
    }

    if is_taken.has(true) {
      block.remove(is_taken)
      continue
    }

    if not block.has_ice() { break }
    while not block.step() and sketches.is_open(drawn, block.elapsed) == is_open {}
    if sketches.is_open(drawn, block.elapsed) != is_open { door_changes.push(block.elapsed) }
  }

  var exhibit = Exhibit.new(drawn)
  exhibit.run_until(block.elapsed + 1h)
  expect exhibit.block.elapsed == block.elapsed and exhibit.block.grid == block.grid
  expect exhibit.door_changes.map(change => change.time) == door_changes
  for object, fate in exhibit.fates {
    expect fate.appearance()?.time == appeared[object] and fate.release()?.time == released[object]
    expect fate.pickup()?.time == picked_up[object]
  }
}

test "every object appears and comes free just when a plain version says" (
  marks: sketches.Scribble,
) {
  melt_beside_plain_version(sketches.from_scribble(marks))
}

test "with any hours, an object appears, comes free and is picked up when a plain version says" (
  marks: sketches.Scribble,
  hours: Day?,
  collects: Bool,
) {
  melt_beside_plain_version(sketches.from_scribble(marks), hours, collects)
}

// These have props and things that lie on them more often than scribbles do.
test "three hundred piles of finds, set out before opening, are picked up as a plain version says" {
  var rng = random.new(1)
  for _ in 0..300 {
    var matter = List<Matter>()
    for _ in 0..20 {
      matter.push([Matter.air, :air, :ice, :insulation][rng.below(4)])
    }

    for object in 0..2 { matter[rng.below(20)] = :object(object) }
    hours = sketches.ten_to_five(start: 9h, night: 20)
    melt_beside_plain_version(Grid.of(4, 5, matter), hours, collects: true)
  }
}

type Wrapping = sketches.Mark where it is not :ice | :first_object

// The first object is wrapped, so that no ice touches it. Around that is a ring of anything, and
// then ice on all sides but the tray's.
test "an object that's wrapped in anything appears and comes free when a plain version says" (
  wrapping: [Wrapping; 8],
  ring: [sketches.Mark; 16],
) {
  var inner = wrapping.map(mark => mark.matter), outer = ring.map(mark => mark.matter)
  var matter = List<Matter>()
  for y in -3..=2 {
    for x in -3..=3 {
      matter.push(match max(x.abs(), y.abs()) {
        0 => :object(0)
        1 => inner.remove(0)
        2 => outer.remove(0)
        else => :ice
      })
    }
  }

  melt_beside_plain_version(Grid.of(7, 6, matter))
}
