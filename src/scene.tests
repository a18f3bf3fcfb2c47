import colors
import ./drawing { Conditions }
import ./frame
import ./sketches

test "every point of any scene has a color, even beyond its edges" (marks: sketches.Scribble) {
  var drawn = sketches.drawing_of(sketches.from_scribble(marks))
  ends = Set.of([0, 3])
  drawn.warm_sides = WarmSides { left: ends, right: ends, top: ends, tray: ends }
  scene = Scene(drawn, Exhibit.new(drawn), 3)
  for y in -6..15 {
    for x in -6..18 {
      paint = scene.color_at(vec2(F32(x), F32(y)) / 3.0)
      expect [paint.r, paint.g, paint.b].all(level => 0.0 <= level <= 1.1)
    }
  }
}

// Air is dark, ice is blue and foam is pink. The first object is yellow here, and the second green.
fn looks_like(paint: Rgb) -> Matter {
  if max(paint.r, max(paint.g, paint.b)) < 0.45 { return :air }
  if paint.r < paint.g < paint.b { return :ice }
  if paint.b > paint.g { return :insulation }
  if paint.r > 0.7 * paint.g { :object(0) } else { :object(1) }
}

fn expect_each_cell_to_show(grid: Grid, scale: frame.Scale) {
  var drawn = sketches.drawing_of(grid, Conditions { cell_size: 100 })
  drawn.objects[0].color = 0xffff00
  drawn.objects[1].color = 0x00ff00
  var exhibit = Exhibit.new(drawn)
  loop {
    scene = Scene(drawn, exhibit, scale)
    for index, cell in exhibit.block.grid.cells {
      middle = vec2(F32(index % grid.width) + 0.5, F32(index / grid.width) + 0.5)
      expect looks_like(scene.color_at(middle)) == cell.matter
    }

    if not exhibit.block.has_ice() { return }
    exhibit.run_until(exhibit.block.elapsed + 3h)
  }
}

test "the middle of each cell shows what's in it, at any scale and all through a melt" (
  marks: sketches.Scribble,
  scale: frame.Scale,
) {
  expect_each_cell_to_show(sketches.from_scribble(marks), scale)
}

test "the middle of a cell shows what's in it, whatever surrounds it" {
  var matter = List.filled(9, each(sketches.Mark.all).matter)
  matter[4] = each(sketches.Mark.all).matter
  expect_each_cell_to_show(Grid.of(3, 3, matter), each(1, 5, 32))
}

// A star for each cell of air that's brighter for the warm sides.
fn glow_in(text: Str, warm: WarmSides) -> Text {
  var drawn = sketches.drawing_of(sketches.from_text(text))
  drawn.warm_sides = warm
  scene = Scene(drawn, Exhibit.new(drawn), 3)
  marks = scene.tiles.map(tile => if tile.matter is not :air {
    "#"
  } else if tile.glow() > 0.0 {
    "*"
  } else {
    "."
  })

  marks.chunks(scene.width).map(row => row.join("")).join("/")
}

test "each warm side glows along its own row or column, up to the first thing in its way" {
  arch = "...../.###./.#.#."
  expect glow_in(arch, WarmSides { left: Set.of([2]) }) == "...../.###./*#.#."
  expect glow_in(arch, WarmSides { right: Set.of([0, 1]) }) == "*****/.###*/.#.#."
  expect glow_in(arch, WarmSides { top: Set.of([2]) }) == "..*../.###./.#.#."
  expect glow_in(arch, WarmSides { tray: Set.of([2]) }) == "...../.###./.#*#."
}

fn wall_color(grid: Grid, warm: WarmSides, at: Vec2) -> Rgb {
  var drawn = sketches.drawing_of(grid)
  drawn.warm_sides = warm
  Scene(drawn, Exhibit.new(drawn), 3).color_at(at)
}

test "a tray that's warm at its end doesn't look like warm air from that side" {
  grid = sketches.from_text("##")
  far_left = vec2(-9.0, 0.5)
  expect wall_color(grid, WarmSides { tray: Set.of([0]) }, far_left)
    == wall_color(grid, WarmSides {}, far_left)
}

test "beside the grid only the rows' warm sides glow, and above it only the columns'" (
  marks: sketches.Scribble,
  heaters: sketches.Heaters,
) {
  grid = sketches.from_scribble(marks)
  warm = heaters.warm_sides()
  rows = WarmSides { left: warm.left, right: warm.right }
  columns = WarmSides { top: warm.top, tray: warm.tray }
  for step in -2..5 {
    along = F32(step) + 0.5
    for beside in [vec2(-2.0, along), vec2(6.0, along)] {
      expect wall_color(grid, warm, beside) == wall_color(grid, rows, beside)
    }

    above = vec2(along, -2.0)
    expect wall_color(grid, warm, above) == wall_color(grid, columns, above)
  }

  // A warm side's own glow does reach it.
  for y in warm.left {
    beside = vec2(-2.0, F32(y) + 0.5)
    expect wall_color(grid, warm, beside).r > wall_color(grid, WarmSides {}, beside).r + 0.2
  }

  for x in warm.top {
    above = vec2(F32(x) + 0.5, -2.0)
    expect wall_color(grid, warm, above).r > wall_color(grid, WarmSides {}, above).r + 0.2
  }
}

test "nothing glows while we're closed" (marks: sketches.Scribble, heaters: sketches.Heaters) {
  var drawn = sketches.drawing_of(sketches.from_scribble(marks))
  drawn.warm_sides = heaters.warm_sides()
  drawn.hours = sketches.ten_to_five(start: 0h)
  expect Scene(drawn, Exhibit.new(drawn), 3).tiles.all(tile => tile.glow() == 0.0)
}

test "ice draws back as it thaws" {
  drawn = sketches.drawing_of(sketches.from_text("#"))
  var exhibit = Exhibit.new(drawn)
  expect Scene(drawn, exhibit, 3).tiles[0].ice == 1.0

  exhibit.run_until(1h)
  expect 0.7 < Scene(drawn, exhibit, 3).tiles[0].ice < 0.9
}

// A drawing with so many objects, none of which is given a color.
fn uncolored(count: Size) -> Drawing {
  var drawn = sketches.drawing_of(sketches.from_text("#"))
  drawn.objects = List.filled(count, drawn.objects[0])
  drawn
}

fn oklab(paint: Rgb) -> (F64, F64, F64) {
  levels =
    [paint.r, paint.g, paint.b].map(level => u8((level * 255.0 + 0.5).to_int_clamped(0, 255)))
  colors.rgb(levels[0], levels[1], levels[2]).to_oklab()
}

// How different two colors look, as their distance in Oklab. About 0.02 can just be noticed.
fn difference(one: Rgb, other: Rgb) -> F64 {
  (a, b) = (oklab(one), oklab(other))
  ((a.0 - b.0).powi(2) + (a.1 - b.1).powi(2) + (a.2 - b.2).powi(2)).sqrt()
}

test "each of the first twelve colors is easy to tell from the others, the ice and the foam" {
  drawn = uncolored(12)
  place = each(0..12)
  earlier = List.filled_by(place, object => object_color(drawn, object))
  for other in earlier + [ice_color, foam_color] {
    expect difference(object_color(drawn, place), other) >= 0.1
  }
}

test "the first seven colors are as they've always been, and the thirteenth starts again" {
  drawn = uncolored(24)
  for place, hex in [0xe3b040, 0xf0705a, 0x58c98b, 0xb98af0, 0xeadcbc, 0x4f7df0, 0xc7d94a] {
    expect object_color(drawn, place) == color(u32(hex))
  }

  for place in 0..12 {
    expect object_color(drawn, place + 12) == object_color(drawn, place)
  }
}

test "a color that's given wins, and the other objects keep theirs" {
  var drawn = uncolored(13)
  given = each(0..13)
  drawn.objects[given].color = 0x123456
  for place in 0..13 {
    expected = if place == given { color(0x123456) } else { object_color(uncolored(13), place) }
    expect object_color(drawn, place) == expected
  }
}
