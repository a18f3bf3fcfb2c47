import ./drawing { WarmSides }
import ./grid { Grid }
import ./pictures { Picture, Sight }
import ./sketches

const block = """
  cell: 20 mm
  R: stone #ff0000 Ruby
  picture:
  ..........
  .#######..
  .##RRR##..
  .##RRR##%%
  .##RRR##%%
  .#######%%
  ==========
  """

fn picture_of(drawn: Drawing, exhibit: Exhibit) -> Picture {
  Picture(render(drawn, exhibit, 100h, 5).to_ppm())
}

test "air is dark, ice is pale blue, foam is pink, and a hidden object is faint" {
  drawn = drawing.parse(block)
  colors = picture_of(drawn, Exhibit.new(drawn)).cell_colors(6, 5)
  rows = colors.chunks(10).list()
  (air, ice, foam, ruby) = (rows[0][9], rows[3][1], rows[4][9], rows[3][4])
  expect air.2 < 90
  expect ice.2 > 180 and ice.2 > ice.0
  expect foam.0 > 150 and foam.0 > foam.2
  expect ruby.0 > ice.0 and ruby.1 > 100
}

test "at the end the object lies on the tray in its own color, and the basin has filled" {
  drawn = drawing.parse(block)
  var exhibit = Exhibit.new(drawn)
  basin = Layout(drawn, 5).basin
  expect picture_of(drawn, exhibit).rgb_at(basin.x, basin.y + 9).2 < 90

  exhibit.run_until(100h)
  colors = picture_of(drawn, exhibit).cell_colors(6, 5)
  rows = colors.chunks(10).list()
  ruby = rows[4][4]
  expect ruby.0 > 220 and ruby.1 == 0
  expect rows[1][4].2 < 90 and rows[5][1].2 < 90
  expect picture_of(drawn, exhibit).rgb_at(basin.x, basin.y + 9).2 > 150
}

test "any grid can be laid out at any scale, in a frame whose sizes are even" (
  marks: sketches.Scribble,
  scale: Scale,
) {
  layout = Layout(sketches.drawing_of(sketches.from_scribble(marks)), scale)
  expect layout.width % 2 == 0 and layout.height % 2 == 0
  expect layout.cells.x >= margin and layout.basin.y + layout.basin.height < layout.height
}

// The texture of an object changes its brightness by up to 8%.
fn is_near(seen: (Int, Int, Int), red: Int, green: Int, blue: Int) -> Bool {
  [(seen.0, red), (seen.1, green), (seen.2, blue)].all(((a, b)) => (a - b).abs() <= b * 8 / 100 + 1)
}

test "each object has its own color, under as much frost as its own fate calls for" {
  drawn = drawing.parse("""
    H: stone #00ff00 Hidden
    S: stone #ff0000 Showing
    F: stone #0000ff Free
    P: stone Plain
    picture:
    #####...........
    #HHH#SSS.FFF.PPP
    #HHH#SSS.FFF.PPP
    #HHH#SSS.FFF.PPP
    ================
    """)
  colors = picture_of(drawn, Exhibit.new(drawn)).cell_colors(4, 5)
  middles = colors[2 * 16..]
  expect is_near(middles[2], 86, 215, 158)
  expect is_near(middles[6], 236, 29, 35)
  expect is_near(middles[10], 0, 0, 255)
  expect is_near(middles[14], 0xb9, 0x8a, 0xf0)
}

test "a lane's caption is dim until its object appears" {
  drawn =
    drawing.parse("H: stone Hidden\nS: stone Seen\nF: stone Free\npicture:\n###...\n#H#S.F\n======")
  expect picture_of(drawn, Exhibit.new(drawn)).lit_lanes() == [false, true, true]
}

test "a lane shows its find's color once it has appeared, even if it came free at once" {
  drawn = drawing.parse("""
    {each("", "collect: yes", "open: 10:00 to 17:00\nstart: 9:00")}
    H: stone #00ff00 Hidden
    S: stone #ff0000 Showing
    F: stone #0000ff Free
    picture:
    ###...
    #H#S.F
    ======
    """)
  lanes = Picture(render(drawn, Exhibit.new(drawn), each(0s, 100h), 5).to_ppm()).lane_colors()
  expect not lanes[0].has(0x00ff00) and lanes[1].has(0xff0000) and lanes[2].has(0x0000ff)
}

test "the scene has ice, air and other things where the block has them, all through a melt" {
  drawn = drawing.parse(block)
  var exhibit = Exhibit.new(drawn)
  while exhibit.block.has_ice() {
    exhibit.run_until(exhibit.block.elapsed + 30m)
    expected = exhibit.block.grid.cells.map(cell => match cell.matter {
      :air => Sight.air
      :ice => :ice
      :insulation | :object(_) => :something_else
    })

    expect picture_of(drawn, exhibit).sights(6, 5) == expected
  }
}

test "the ice that holds a ring by its hole can be seen, and so can an empty hole and a bubble" {
  drawn = drawing.parse("""
    H: stone #ff0000 Held
    F: stone #ff0000 Free
    picture:
    HHH.FFF.###
    H#H.F.F.#.#
    HHH.FFF.###
    ===========
    """)
  middles = picture_of(drawn, Exhibit.new(drawn)).sights(3, 5)[11..]
  expect [middles[1], middles[5], middles[9]] == [Sight.ice, :air, :air]
}

test "there's a heater at each warm side, and nowhere else" (heaters: sketches.Heaters) {
  var drawn = sketches.drawing_of(sketches.from_text("..../.##./.A#./.##%/.#B%"))
  drawn.warm_sides = heaters.warm_sides()
  expect picture_of(drawn, Exhibit.new(drawn)).heaters(5, 5) == drawn.warm_sides
}

test "while we're closed the heaters are dark, and they're lit again at opening" (
  heaters: sketches.Heaters,
) {
  var drawn = sketches.drawing_of(sketches.from_text("..../.##./.A#./.##%/.#B%"))
  drawn.warm_sides = heaters.warm_sides()
  drawn.hours = sketches.ten_to_five(start: 9h + 59m)
  var exhibit = Exhibit.new(drawn)
  closed = picture_of(drawn, exhibit)
  expect closed.heaters(5, 5) == WarmSides {}
  expect closed.heaters(5, 5, pictures.dark_heater) == drawn.warm_sides

  exhibit.run_until(1m)
  expect picture_of(drawn, exhibit).heaters(5, 5) == drawn.warm_sides
}

test "a long title leaves room for CLOSED, and is cut alike by day and by night" {
  var drawn = sketches.drawing_of(sketches.from_text("#A.B"))
  drawn.title = "All that the winter left on the beach"
  drawn.hours = sketches.ten_to_five(start: 9h + 59m)
  var exhibit = Exhibit.new(drawn)
  expect picture_of(drawn, exhibit).captions()[0]
    == "all that the winter left .. closed 0% melted day 1 09:59"

  exhibit.run_until(1m)
  expect picture_of(drawn, exhibit).captions()[0]
    == "all that the winter left .. 0% melted day 1 10:00"
}

fn scale_for(width: Size, height: Size) -> Scale {
  fitting_scale(sketches.drawing_of(Grid.of(width, height, List.filled(width * height, :ice))))
}

test "by default the scene is as large as fits in 800 by 480" {
  expect scale_for(100, 10) == 8 and scale_for(101, 10) == 7
  expect scale_for(10, 60) == 8 and scale_for(10, 61) == 7
  expect scale_for(1, 1) == 32 and scale_for(801, 1) == 1
}

test "a long title or name is cut short, and leaves room for the times and the track" {
  var drawn = sketches.drawing_of(sketches.from_text("#A.B"))
  drawn.title = "All that the winter left on the beach"
  drawn.objects[0].name = "Key to the lighthouse door"
  picture = picture_of(drawn, Exhibit.new(drawn))
  expect picture.captions() == [
    "all that the winter left .. 0% melted 0:00:00",
    "key to the lig.. seen 0:00:00",
    "twig free 0:00:00",
  ]
  expect picture.tracks()[0].size == 196
}

// The heading and the first lane of a drawing whose title and object are both called `name`.
fn captions_for(name: Str) -> List<Text> {
  drawn = drawing.parse("title: {name}\nA: stone {name}\npicture:\n#.A\n===")
  picture_of(drawn, Exhibit.new(drawn)).captions()
}

test "every printable ASCII character, and £, € and °, is shown as itself, in the title and a lane" {
  ascii = List.filled_by(94, index => Char(u8(33 + index)))
  for symbols in (ascii + ['£', '€', '°']).chunks(14) {
    name = "A{symbols.map(symbol => "{symbol}").join("")}"
    shown = name.lower_ascii()
    expect captions_for(name) == ["{shown} 0% melted 0:00:00", "{shown} free 0:00:00"]
  }
}

test "curly quotes and long dashes are shown as the plain ones" {
  expect captions_for("A\u{2018}\u{2019}\u{201a}\u{201b}") == captions_for("A''''")
  expect captions_for("A\u{201c}\u{201d}\u{201e}\u{201f}") == captions_for("A\"\"\"\"")
  expect captions_for("A\u{2012}\u{2013}\u{2014}\u{2015}") == captions_for("A----")
}

// The ice against the flint takes more than ten days to melt.
test "a lane has room to say when its find was taken, with hours or without" {
  settings = each("", "open: 0:00 to 23:59")
  drawn = drawing.parse(
    "cell: 100 mm\nroom: 1 C\ncollect: yes\n{settings}\nA: stone Flint\npicture:\n###\n#A#\n==="
  )
  var exhibit = Exhibit.new(drawn)
  exhibit.run_until(1000h)
  expect exhibit.block.elapsed > 240h
  picture = Picture(render(drawn, exhibit, exhibit.block.elapsed, 5).to_ppm())
  time = timeline.caption(drawn.hours, exhibit.block.elapsed).lower_ascii()
  expect picture.captions() == ["what the ice lets go 100% melted {time}", "flint taken {time}"]
}
