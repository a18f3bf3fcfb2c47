import ./drawing
import ./sketches

const block = """
  cell: 20 mm
  R: stone #ff0000 Ruby
  picture:
  ..........
  .#######..
  .##RRR##..
  .##RRR##%%
  .##RRR##%%
  .#######%%
  ==========
  """

// The red, green and blue at the middle of a cell.
fn cell_color(drawn: Drawing, exhibit: Exhibit, x: Int, y: Int) -> (Int, Int, Int) {
  cells = Layout(drawn, 5).cells
  pixel_color(render(drawn, exhibit, 100h, 5), cells.x + x * 5 + 2, cells.y + y * 5 + 2)
}

fn pixel_color(picture: Canvas, x: Int, y: Int) -> (Int, Int, Int) {
  bytes = picture.to_ppm()
  at = bytes.size - 3 * picture.width * picture.height + 3 * (y * picture.width + x)
  (bytes[at], bytes[at + 1], bytes[at + 2])
}

test "air is dark, ice is pale blue, foam is pink, and a hidden object is faint" {
  drawn = drawing.parse(block)
  exhibit = Exhibit.new(drawn)
  air = cell_color(drawn, exhibit, 9, 0)
  ice = cell_color(drawn, exhibit, 1, 3)
  foam = cell_color(drawn, exhibit, 9, 4)
  ruby = cell_color(drawn, exhibit, 4, 3)
  expect air.2 < 90
  expect ice.2 > 180 and ice.2 > ice.0
  expect foam.0 > 150 and foam.0 > foam.2
  expect ruby.0 > ice.0 and ruby.1 > 100
}

test "at the end the object lies on the tray in its own color, and the basin has filled" {
  drawn = drawing.parse(block)
  var exhibit = Exhibit.new(drawn)
  basin = Layout(drawn, 5).basin
  expect pixel_color(render(drawn, exhibit, 100h, 5), basin.x, basin.y + 9).2 < 90

  exhibit.run_until(100h)
  ruby = cell_color(drawn, exhibit, 4, 4)
  expect ruby.0 > 220 and ruby.1 == 0
  expect cell_color(drawn, exhibit, 4, 1).2 < 90 and cell_color(drawn, exhibit, 1, 5).2 < 90
  expect pixel_color(render(drawn, exhibit, 100h, 5), basin.x, basin.y + 9).2 > 150
}

test "any grid can be laid out at any scale, in a frame whose sizes are even" (
  marks: sketches.Scribble,
  scale: Scale,
) {
  layout = Layout(sketches.drawing_of(sketches.from_scribble(marks)), scale)
  expect layout.width % 2 == 0 and layout.height % 2 == 0
  expect layout.cells.x >= margin and layout.basin.y + layout.basin.height < layout.height
}
