// Lays out one frame. From the top down it has the heading, the scene, the tray, the basin that the
// water drains into, and the chart.
import shading { vec2 }
import ./canvas { Area, Canvas, color }
import ./chart
import ./drawing { Drawing }
import ./exhibit { Exhibit }
import ./font
import ./scene { Scene, warm_color }
import ./timeline

pub type Scale = Int where 1 <= it <= 32

// Sizes are in pixels.
const margin = 24
const heading_height = 46
const tray_height = 8
const basin_height = 44
const heater_width = 6

const panel_color = color(0x0a1020)
const steel_color = color(0x8d9bb0)
const dark_heater_color = color(0x4a3530)
const basin_color = color(0x111c33)
const water_color = color(0x3d9be0)

// The largest scale at which the scene fits in 800 by 480 pixels, if there is one.
pub fn fitting_scale(drawing: Drawing) -> Scale {
  min(800 / drawing.grid.width, 480 / drawing.grid.height).clamp(1, 32)
}

const closed_sign = "closed"

// What the heading keeps room for. The sign's place is kept even while we're open, so that a long
// title is always cut alike.
table Heading   | min_frame_width: Size | longest_time: Str | sign_place: Text {
  without_hours | 640                   | "100:00:00"       | ""
  with_hours    | 760                   | "Day 10 00:00"    | "{closed_sign} "
}

type Layout {
  width: Size,
  height: Size,
  scale: Scale,
  heading: Heading,
  cells: Area,  // where the grid is drawn
  basin: Area,
  chart: Area,
}

fn Layout.new(drawing: Drawing, scale: Scale) -> Layout {
  grid_width = drawing.grid.width * scale
  grid_height = drawing.grid.height * scale
  heading = if drawing.hours is none { Heading.without_hours } else { :with_hours }

  // Most video encoders need both sizes to be even.
  width = max(grid_width + 2 * margin, heading.min_frame_width).round_up(2)
  cells = Area {
    x: (width - grid_width) / 2,
    y: heading_height + margin,
    width: grid_width,
    height: grid_height,
  }

  basin = Area { ..cells, y: cells.y + grid_height + tray_height, height: basin_height }
  lanes = Area {
    x: margin,
    y: basin.y + basin.height + margin,
    width: width - 2 * margin,
    height: drawing.objects.size * chart.lane_height,
  }

  height = (lanes.y + lanes.height + margin / 2).round_up(2)
  Layout { width, height, scale, heading, cells, basin, chart: lanes }
}

// `total` is how long the whole time-lapse lasts.
pub fn render(drawing: Drawing, exhibit: Exhibit, total: Duration, scale: Scale) -> Canvas {
  layout = Layout(drawing, scale)
  var canvas = Canvas(layout.width, layout.height, panel_color)
  draw_heading(edit canvas, layout.heading, drawing.title, exhibit)
  draw_scene(edit canvas, layout, Scene(drawing, exhibit, scale))
  draw_tray(edit canvas, layout)
  draw_heaters(edit canvas, layout, drawing, is_on: exhibit.block.is_open)
  draw_water(edit canvas, layout, exhibit)
  chart.draw(edit canvas, layout.chart, drawing, exhibit, total)
  canvas
}

fn draw_heading(edit canvas: Canvas, heading: Heading, title: Str, exhibit: Exhibit) {
  block = exhibit.block
  melted = timeline.percent(block.melted_ice, block.original_ice)
  time = timeline.caption(block.hours(), block.elapsed)
  progress = "{melted.pad_start(4)} melted {time.pad_start(heading.longest_time.size)}"
  width = font.width(progress)
  right = Area {
    x: canvas.width - margin - width,
    y: (heading_height - font.height) / 2,
    width,
    height: font.height,
  }

  font.draw(edit canvas, progress, right, chart.dim_color)

  sign = Area {
    ..right,
    x: right.x - font.width(heading.sign_place),
    width: font.width(closed_sign),
  }

  if not block.is_open { draw_closed_sign(edit canvas, sign) }

  left = Area { ..right, x: margin, width: sign.x - margin - font.advance }
  font.draw(edit canvas, title, left, shading.white)
}

// It has the color of the lanes' closed stretches, and so is the key to them.
fn draw_closed_sign(edit canvas: Canvas, area: Area) {
  board = Area { x: area.x - 6, y: area.y - 5, width: area.width + 10, height: area.height + 10 }
  canvas.fill(board, chart.closed_color)
  font.draw(edit canvas, closed_sign, area, shading.white)
}

fn draw_scene(edit canvas: Canvas, layout: Layout, scene: Scene) {
  cells = layout.cells
  area = Area { x: 0, y: cells.y - margin, width: layout.width, height: cells.height + margin }
  canvas.shade(area, (x, y) => {
    scene.color_at(vec2(F32(x - cells.x) + 0.5, F32(y - cells.y) + 0.5) / F32(layout.scale))
  })
}

fn draw_tray(edit canvas: Canvas, layout: Layout) {
  basin = layout.basin
  top = basin.y - tray_height
  walls = Area {
    x: basin.x - 3,
    y: top,
    width: basin.width + 6,
    height: tray_height + basin.height + 3,
  }

  canvas.fill(walls, steel_color)
  canvas.fill(basin, basin_color)
  for x in basin.x + 5..basin.x + basin.width - 3 by 12 {
    canvas.fill(Area { x, y: top + 3, width: 3, height: tray_height - 3 }, basin_color)
  }
}

fn draw_heaters(edit canvas: Canvas, layout: Layout, drawing: Drawing, is_on: Bool) {
  paint = if is_on { warm_color } else { dark_heater_color }
  cells = layout.cells
  scale = layout.scale
  warm = drawing.warm_sides
  for row in warm.left {
    canvas.fill(Area { x: 0, y: cells.y + row * scale, width: heater_width, height: scale }, paint)
  }

  for row in warm.right {
    x = layout.width - heater_width
    canvas.fill(Area { x, y: cells.y + row * scale, width: heater_width, height: scale }, paint)
  }

  for column in warm.top {
    y = cells.y - margin
    canvas.fill(Area { x: cells.x + column * scale, y, width: scale, height: heater_width }, paint)
  }

  for column in warm.tray {
    y = cells.y + cells.height
    canvas.fill(Area { x: cells.x + column * scale, y, width: scale, height: tray_height }, paint)
  }
}

// The basin is a gauge, which is nearly full when all the ice has melted.
fn draw_water(edit canvas: Canvas, layout: Layout, exhibit: Exhibit) {
  block = exhibit.block
  basin = layout.basin
  if block.melted_ice == 0 { return }

  depth = ((basin.height - 6) * block.melted_ice).ceil_div(block.original_ice)
  surface = basin.y + basin.height - depth
  canvas.fill(Area { ..basin, y: surface, height: depth }, water_color, 0.7)
  canvas.fill(Area { ..basin, y: surface, height: 1 }, shading.white, 0.5)

  // Drops fall from some of the ice that's on the tray, in other places in each frame.
  for column in 0..block.grid.width {
    seed = block.elapsed.seconds() * 131 + column * 2
    if block.grid.matter_at(column, block.grid.height - 1) is :ice and shading.random(seed) < 0.2 {
      fallen =
        (shading.random(seed + 1) * F32(surface - basin.y - 5)).to_int_clamped(0, basin.height)
      x = basin.x + column * layout.scale + layout.scale / 2 - 1
      canvas.fill(Area { x, y: basin.y + fallen, width: 2, height: 5 }, water_color)
    }
  }
}
