import ./sketches

fn block_of(text: Str, conditions: Conditions = Conditions { cell_size: 20 }) -> Block {
  Block.new(sketches.drawing_of(sketches.from_text(text), conditions))
}

fn time_to_melt(take block: Block) -> Duration {
  while block.has_ice() { _ = block.step() }
  block.elapsed
}

// A cube of 10 mm takes in 13.57 W/m²K on three sides and 19.13 on the tray, which is 119.7 kW/m³
// from a room at 20 °C. So its 306.3 MJ/m³ take 2,559.4 s, and the step after that ends at 2,560 s.
test "one cell melts in the time that's worked out by hand" {
  expect time_to_melt(block_of("#", Conditions { cell_size: 10, room: 20, ice: 0 })) == 2560s
}

// Warming from -20 °C halves the gap to the room, which takes ln 2 × 1.93 MJ / 5,983 W, or 224 s.
test "cold ice has to warm up first" {
  delay = time_to_melt(block_of("#", Conditions { cell_size: 10, room: 20, ice: -20 })) - 2560s
  expect 220s <= delay <= 225s
}

test "insulation slows the melt, and even a sealed box melts in the end" {
  bare = time_to_melt(block_of("..../.##./.##."))
  walled = time_to_melt(block_of("..../%##%/%##%"))
  sealed = time_to_melt(block_of("%%%%/%##%/%##%/%%%%"))
  expect bare < walled and walled * 2 < sealed
}

test "nothing melts in a room at 0 °C" {
  var block = block_of("#A#", Conditions { cell_size: 20, room: 0 })
  for _ in 0..10_000 { expect not block.step() }
}

test "the warm side melts first" {
  var drawing = sketches.drawing_of(sketches.from_text("####"))
  drawing.warm_sides.right.add(0)
  var block = Block.new(drawing)
  while not block.step() {}
  expect sketches.to_text(block.grid) == "###."
}

test "what was drawn in mid-air has fallen at the start" {
  expect sketches.to_text(block_of("#A/../..").grid) == "../../#A"
}

test "a piece falls in the step that melts its support" {
  var block = block_of("AAA/.#./.%.")
  while not block.step() {}
  expect sketches.to_text(block.grid) == ".../AAA/.%." and block.melted_ice == 1
}

test "a drawing that's the same on both sides melts the same on both sides" {
  var block = block_of(".####./##AA##/######/%####%")
  while block.has_ice() {
    if not block.step() { continue }
    for row in block.grid.cells.chunks(6) {
      expect row.map(cell => cell.matter) == row.reversed().map(cell => cell.matter)
    }
  }
}

type Weather {
  cell_size: drawing.Millimeters,
  room: drawing.Celsius,
  warm: drawing.Celsius,
  ice: drawing.Celsius,
} where ice <= 0

test "nothing gets warmer or colder than its surroundings, and only ice is lost" (
  marks: sketches.Scribble,
  weather: Weather,
) {
  Weather { cell_size, room, warm, ice } = weather
  var drawn =
    sketches.drawing_of(sketches.from_scribble(marks), Conditions { cell_size, room, warm, ice })
  drawn.warm_sides = WarmSides { left: Set.of([3]), top: Set.of([1]), tray: Set.of([2]) }
  coldest = min(min(room, warm), ice) * heat.degree
  warmest = max(max(room, warm), ice) * heat.degree
  var block = Block.new(drawn)
  for _ in 0..200 {
    _ = block.step()
    expect block.temperatures.all(temperature => coldest <= temperature <= warmest)
  }

  for matter in [grid.Matter.insulation, :object(0), :object(1)] {
    expect block.grid.cells.count(cell => cell.matter == matter)
      == marks.count(mark => mark.matter == matter)
  }
}
