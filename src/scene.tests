import ./sketches

test "every point of any scene has a color, even beyond its edges" (marks: sketches.Scribble) {
  var drawn = sketches.drawing_of(sketches.from_scribble(marks))
  ends = Set.of([0, 3])
  drawn.warm_sides = WarmSides { left: ends, right: ends, top: ends, tray: ends }
  scene = Scene(drawn, Exhibit.new(drawn), 3)
  for y in -6..15 {
    for x in -6..18 {
      paint = scene.color_at(vec2(F32(x), F32(y)) / 3.0)
      expect [paint.r, paint.g, paint.b].all(level => 0.0 <= level <= 1.1)
    }
  }
}
