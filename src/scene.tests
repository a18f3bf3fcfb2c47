import ./sketches

test "every point of any scene has a color, even beyond its edges" (marks: sketches.Scribble) {
  var drawn = sketches.drawing_of(sketches.from_scribble(marks))
  ends = Set.of([0, 3])
  drawn.warm_sides = WarmSides { left: ends, right: ends, top: ends, tray: ends }
  scene = Scene(drawn, Exhibit.new(drawn), 3)
  for y in -6..15 {
    for x in -6..18 {
      paint = scene.color_at(vec2(F32(x), F32(y)) / 3.0)
      expect [paint.r, paint.g, paint.b].all(level => 0.0 <= level <= 1.1)
    }
  }
}

// A star for each cell of air that's brighter for the warm sides.
fn glow_in(text: Str, warm: WarmSides) -> Text {
  var drawn = sketches.drawing_of(sketches.from_text(text))
  drawn.warm_sides = warm
  scene = Scene(drawn, Exhibit.new(drawn), 3)
  marks = scene.tiles.map(tile => if tile.matter is not :air {
    "#"
  } else if tile.glow > 0.0 {
    "*"
  } else {
    "."
  })

  marks.chunks(scene.width).map(row => row.join("")).join("/")
}

test "each warm side glows along its own row or column, up to the first thing in its way" {
  arch = "...../.###./.#.#."
  expect glow_in(arch, WarmSides { left: Set.of([2]) }) == "...../.###./*#.#."
  expect glow_in(arch, WarmSides { right: Set.of([0, 1]) }) == "*****/.###*/.#.#."
  expect glow_in(arch, WarmSides { top: Set.of([2]) }) == "..*../.###./.#.#."
  expect glow_in(arch, WarmSides { tray: Set.of([2]) }) == "...../.###./.#*#."
}

test "ice draws back as it thaws" {
  drawn = sketches.drawing_of(sketches.from_text("#"))
  var exhibit = Exhibit.new(drawn)
  expect Scene(drawn, exhibit, 3).tiles[0].ice == 1.0

  exhibit.run_until(1h)
  expect 0.7 < Scene(drawn, exhibit, 3).tiles[0].ice < 0.9
}

test "the first seven objects that are given no color all get different ones" {
  var drawn = sketches.drawing_of(sketches.from_text("#"))
  drawn.objects = List.filled(7, drawn.objects[0])
  expect Set.of(List.filled_by(7, object => "{object_color(drawn, object)}")).size == 7
}
