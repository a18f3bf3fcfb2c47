import ./plain_heat
import ./sketches
import ./substance { Material }

fn block_of(text: Str, conditions: Conditions = Conditions { cell_size: 20 }) -> Block {
  Block.new(sketches.drawing_of(sketches.from_text(text), conditions))
}

fn time_to_melt(take block: Block) -> Duration {
  while block.has_ice() { _ = block.step() }
  block.elapsed
}

// A cube of 10 mm takes in 13.57 W/m²K on three sides and 19.13 on the tray, which is 119.7 kW/m³
// from a room at 20 °C. So its 306.3 MJ/m³ take 2,559.4 s, and the step after that ends at 2,560 s.
test "one cell melts in the time that's worked out by hand" {
  expect time_to_melt(block_of("#", Conditions { cell_size: 10, room: 20, ice: 0 })) == 2560s
}

// Warming from -20 °C halves the gap to the room, which takes ln 2 × 1.93 MJ / 5,983 W, or 224 s.
test "cold ice has to warm up first" {
  delay = time_to_melt(block_of("#", Conditions { cell_size: 10, room: 20, ice: -20 })) - 2560s
  expect 220s <= delay <= 225s
}

test "insulation slows the melt, and even a sealed box melts in the end" {
  bare = time_to_melt(block_of("..../.##./.##."))
  walled = time_to_melt(block_of("..../%##%/%##%"))
  sealed = time_to_melt(block_of("%%%%/%##%/%##%/%%%%"))
  expect bare < walled and walled * 2 < sealed
}

test "nothing melts in a room at 0 °C" {
  var block = block_of("#A#", Conditions { cell_size: 20, room: 0 })
  for _ in 0..10_000 { expect not block.step() }
}

test "the warm side melts first" {
  var drawing = sketches.drawing_of(sketches.from_text("####"))
  drawing.warm_sides.right.add(0)
  var block = Block.new(drawing)
  while not block.step() {}
  expect sketches.to_text(block.grid) == "###."
}

test "what was drawn in mid-air has fallen at the start" {
  expect sketches.to_text(block_of("#A/../..").grid) == "../../#A"
}

test "a piece falls in the step that melts its support" {
  var block = block_of("AAA/.#./.%.")
  while not block.step() {}
  expect sketches.to_text(block.grid) == ".../AAA/.%." and block.melted_ice == 1
}

// The slab slides a row down the foam, onto A. Then the foam's own pillar melts away.
test "insulation that the ice has slid off doesn't stick to it again on its way down" {
  var drawn = sketches.drawing_of(sketches.from_text("###%/###%/###%/...#/AA.#/AA.#"))
  drawn.warm_sides = WarmSides { right: Set.of([3, 4, 5]), tray: Set.of([3]) }
  var block = Block.new(drawn)
  expect sketches.to_text(block.grid) == "...%/###%/###%/####/AA.#/AA.#"

  while block.melted_ice < 3 { _ = block.step() }
  expect sketches.to_text(block.grid) == "..../###./###./###%/AA.%/AA.%"
}

test "a drawing that's the same on both sides melts the same on both sides" {
  var block = block_of(".####./##AA##/######/%####%")
  while block.has_ice() {
    if not block.step() { continue }
    for row in block.grid.cells.chunks(6) {
      expect row.map(cell => cell.matter) == row.reversed().map(cell => cell.matter)
    }
  }
}

type Weather {
  cell_size: drawing.Millimeters,
  room: drawing.Celsius,
  warm: drawing.Celsius,
  ice: drawing.Celsius,
} where ice <= 0

test "nothing gets warmer or colder than its surroundings, and only ice is lost" (
  marks: sketches.Scribble,
  weather: Weather,
) {
  Weather { cell_size, room, warm, ice } = weather
  var drawn =
    sketches.drawing_of(sketches.from_scribble(marks), Conditions { cell_size, room, warm, ice })
  drawn.warm_sides = WarmSides { left: Set.of([3]), top: Set.of([1]), tray: Set.of([2]) }
  coldest = min(min(room, warm), ice) * heat.degree
  warmest = max(max(room, warm), ice) * heat.degree
  var block = Block.new(drawn)
  for _ in 0..200 {
    _ = block.step()
    expect block.temperatures.all(temperature => coldest <= temperature <= warmest)
  }

  for matter in [grid.Matter.insulation, :object(0), :object(1)] {
    expect block.grid.cells.count(cell => cell.matter == matter)
      == marks.count(mark => mark.matter == matter)
  }
}

type Setup { marks: sketches.Scribble, materials: [Material; 2], heaters: sketches.Heaters }

fn Setup.drawing(self, conditions: Conditions) -> Drawing {
  var drawn = sketches.drawing_of(sketches.from_scribble(@marks), conditions)
  for object, material in @materials { drawn.objects[object].material = material }
  drawn.warm_sides = @heaters.warm_sides()
  drawn
}

// A night is like a day in a room at the night's temperature, with no warm side drawn.
fn as_it_is_at(elapsed: Duration, take drawn: Drawing) -> Drawing {
  if not sketches.is_open(drawn, elapsed) and drawn.hours?.night is some(night) {
    drawn.conditions.room = night
    drawn.warm_sides = WarmSides {}
  }

  drawn
}

// Takes a step, and returns whether the block's shape changed.
fn step_beside_plain_version(edit block: Block, drawn: Drawing) -> Bool {
  before = block.heats
  gains = plain_heat.gains(as_it_is_at(block.elapsed, drawn), block.grid, before)
  has_changed = block.step()
  for origin, gain in gains {
    expect (F64(block.heats[origin] - before[origin]) - gain.heat).abs() <= gain.rounding
  }

  has_changed
}

test "in any weather, a block starts at one temperature and heats as a plain version says" (
  setup: Setup,
  weather: Weather,
) {
  Weather { cell_size, room, warm, ice } = weather
  drawn = setup.drawing(Conditions { cell_size, room, warm, ice })
  var block = Block.new(drawn)
  for cell in block.grid.cells.filter(cell => cell.matter is not :air) {
    expect (plain_heat.celsius(drawn, cell.matter, block.heats[cell.origin]) - F64(ice)).abs()
      < 1.0e-9
  }

  for _ in 0..10 { _ = step_beside_plain_version(edit block, drawn) }
}

// Large cells in a warm room, so that a whole melt takes few steps.
type Thaw { cell_size: Int, room: Int, warm: Int }
  where 50 <= cell_size <= 100, 10 <= room <= 200, 10 <= warm <= 200

// The plain version is slow, so it's asked only about the first step in each new shape.
fn melt_beside_plain_version(drawn: Drawing) {
  conditions = drawn.conditions
  coldest = conditions.ice * heat.degree
  warmest = max(conditions.room, conditions.warm) * heat.degree
  var block = Block.new(drawn), is_new_shape = true
  while block.has_ice() {
    is_new_shape = if is_new_shape {
      step_beside_plain_version(edit block, drawn)
    } else {
      block.step()
    }

    expect block.temperatures.all(temperature => coldest <= temperature <= warmest)
    expect block.elapsed < 10_000h
  }
}

test "heat follows the plain version through every melt and fall, until the ice is gone" (
  setup: Setup,
  thaw: Thaw,
) {
  Thaw { cell_size, room, warm } = thaw
  melt_beside_plain_version(setup.drawing(Conditions { cell_size, room, warm }))
}

test "heat follows the plain version for each material, with warm sides and a hollow that opens" {
  var drawn = sketches.drawing_of(
    sketches.from_text(".BB.../######/#A..##/#A###%/####.%/##.#.%"),
    Conditions { cell_size: 50 },
  )
  drawn.objects[0].material = each(Material.all)
  drawn.warm_sides = WarmSides {
    left: Set.of([4]),
    right: Set.of([2]),
    top: Set.of([3]),
    tray: Set.of([1, 2]),
  }

  melt_beside_plain_version(drawn)
}

// 334 kJ for each of 917 kg in a cubic meter, in microjoules.
test "a cell is ice until the step in which it has taken in the heat of melting" {
  var block = block_of("#", Conditions { cell_size: 1, room: 5, ice: 0 })
  var before = 0
  while block.has_ice() {
    before = block.heats[0]
    _ = block.step()
  }

  expect before < 334_000 * 917 * 1_000_000 <= block.heats[0]
}

// A step is 500 s, so these go on for more than a day.
test "every step of a day and a night heats as the plain version says" (
  setup: Setup,
  hours: Hours,
) {
  var drawn = setup.drawing(Conditions { cell_size: 100 })
  drawn.hours = hours
  var block = Block.new(drawn)
  for _ in 0..180 { _ = step_beside_plain_version(edit block, drawn) }
}

fn heated_cube(hours: Hours) -> Block {
  var drawn = sketches.drawing_of(sketches.from_text("#"), Conditions { cell_size: 100, ice: 0 })
  first = Set.of([0])
  drawn.warm_sides = WarmSides { left: first, right: first, top: first, tray: first }
  drawn.hours = hours
  Block.new(drawn)
}

test "the step that's under way at closing is heated in full, and then the ice keeps its heat" {
  var block = heated_cube(Hours { opens: 600, closes: 610, start: 600, night: 0 })
  _ = block.step()
  gain = block.heats[0]
  expect gain > 0 and block.is_open

  // The second step runs from 10:08:20 to 10:16:40, and the first of the next day from 10:01:40.
  while block.elapsed < 24h {
    _ = block.step()
    expect block.heats[0] == 2 * gain
  }

  expect block.is_open and block.elapsed == 24h + 100s
  _ = block.step()
  expect block.heats[0] == 3 * gain
}

test "an opening that begins and ends inside a step gives no heat" {
  var block = heated_cube(Hours { opens: 601, closes: 608, start: 600, night: 0 })
  _ = block.step()
  _ = block.step()
  expect not block.is_open and block.heats[0] == 0
}

test "a cold night freezes ice that had begun to thaw, and takes it no lower than the night" {
  var block = heated_cube(Hours { opens: 600, closes: 610, start: 600, night: -30 })
  while block.elapsed < 23h { _ = block.step() }
  expect -30 * heat.degree <= block.temperatures[0] < -29 * heat.degree
}

test "what's left after a removal keeps its heat, and then heats as the plain version says" (
  setup: Setup,
  is_chosen: [Bool; 2],
) {
  drawn = setup.drawing(Conditions { cell_size: 100 })
  var block = Block.new(drawn)
  for _ in 0..5 { _ = block.step() }
  before = block.heats
  block.remove(is_chosen)
  expect block.heats == before
  for _ in 0..5 { _ = step_beside_plain_version(edit block, drawn) }
}
