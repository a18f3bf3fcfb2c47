// Paints the cross-section. Each point blends the nine cells around it, which rounds off the steps
// of the grid, and lets the ice draw back little by little as a cell thaws.
import shading { Rgb, Vec2, noise, saturate, smoothstep, vec2, white }
import ./canvas { color }
import ./drawing { Drawing, WarmSides }
import ./exhibit { Exhibit }
import ./grid { Grid, Matter }

pub const warm_color = color(0xff8a3d)
const wall_top = color(0x0d1730)
const wall_bottom = color(0x1c3354)
const ice_color = color(0x7fc4e8)
const frost_color = color(0xdff3fc)
const foam_color = color(0xd98fa3)

// For objects that are given no color, by their place in the list.
const palette: [u32] = [
  0xe3b040, 0xf0705a, 0x58c98b, 0xb98af0, 0xeadcbc, 0x4f7df0, 0xc7d94a, 0xe61fc0, 0x2f9410,
  0xc4162f, 0x7a22e0, 0x94601f,
]

// A shape's outline is where the blend of its cells reaches this. It's low enough to keep a lone
// cell.
const outline: F32 = 0.42

// Within this distance of its middle, a cell shows what's in it, whatever surrounds it.
const core_radius: F32 = 0.28

pub fn object_color(drawing: Drawing, object: Size) -> Rgb {
  color(drawing.objects[object].color else palette[object % palette.size])
}

type Tile {
  matter: Matter = :air,
  ice: F32 = 0.0,     // how much of the cell is drawn as ice
  depth: F32 = 0.0,   // how many cells it is from the air
  fallen: F32 = 0.0,  // how many rows it has fallen, so that its texture can fall with it

  // The light of the warm sides at the ends of its row, and of its column.
  row_glow: F32 = 0.0,
  column_glow: F32 = 0.0,
}

fn Tile.glow(self) -> F32 { max(@row_glow, @column_glow) }

// An object's color, and how much the ice hides it.
type Look { paint: Rgb, frost: F32 }

// `blur` is the width of a pixel, in cells.
pub type Scene { width: Size, height: Size, tiles: List<Tile>, looks: List<Look>, blur: F32 }

pub fn Scene.new(drawing: Drawing, exhibit: Exhibit, pixels_per_cell: Int) -> Scene {
  grid = exhibit.block.grid
  var tiles = List.filled_by(grid.cells.size, index => {
    cell = grid.cells[index]
    Tile {
      matter: cell.matter,
      ice: if cell.matter is :ice { 1.0 - 0.3 * F32(exhibit.block.thaw_of(cell)) } else { 0.0 },
      fallen: F32(index / grid.width - cell.origin / grid.width),
    }
  })

  measure_depths(grid, edit tiles)
  if exhibit.block.is_open { add_glow(grid, drawing.warm_sides, edit tiles) }
  looks = List.filled_by(exhibit.fates.size, object => Look {
    paint: object_color(drawing, object),
    frost: match exhibit.fates[object] {
      :hidden => 0.68
      :showing(_) => 0.15
      :free(..) | :taken(..) => 0.0
    },
  })

  Scene { width: grid.width, height: grid.height, tiles, looks, blur: 1.0 / F32(pixels_per_cell) }
}

// One pass finds the nearest air that's above or to the left, and a second finds the rest.
fn measure_depths(grid: Grid, edit tiles: [Tile]) {
  for index in 0..tiles.size {
    if not grid.is_solid(index) { continue }
    left = if index % grid.width > 0 { tiles[index - 1].depth } else { 0.0 }
    above = if index >= grid.width { tiles[index - grid.width].depth } else { 0.0 }
    tiles[index].depth = min(left, above) + 1.0
  }

  for index in reverse 0..tiles.size {
    right = if (index + 1) % grid.width > 0 { tiles[index + 1].depth } else { 0.0 }
    below = if index + grid.width < tiles.size { tiles[index + grid.width].depth } else { 0.0 }
    tiles[index].depth = min(tiles[index].depth, min(right, below) + 1.0)
  }
}

fn add_glow(grid: Grid, warm: WarmSides, edit tiles: [Tile]) {
  var across = List.filled(tiles.size, F32(0.0)), down = List.filled(tiles.size, F32(0.0))
  for y in warm.left { shine(edit across, grid, y * grid.width, 1, grid.width, 9.0) }
  for y in warm.right {
    shine(edit across, grid, (y + 1) * grid.width - 1, -1, grid.width, 9.0)
  }

  for x in warm.top { shine(edit down, grid, x, grid.width, grid.height, 9.0) }
  for x in warm.tray {
    shine(edit down, grid, tiles.size - grid.width + x, -grid.width, grid.height, 1.0)
  }

  for index, edit tile in tiles {
    tile.row_glow = across[index]
    tile.column_glow = down[index]
  }
}

// Lights the cells of a line, as far as the first solid one. It's half as bright after `reach`.
fn shine(edit glows: [F32], grid: Grid, first: Int, stride: Int, length: Size, reach: F32) {
  for distance in 0..length {
    cell = first + distance * stride
    glows[cell] = max(glows[cell], 1.0 / (1.0 + F32(distance) / reach))
    if grid.is_solid(cell) { return }
  }
}

// The last row is repeated below, so that things sit flat on the tray. Light goes on past the
// edges, along its own row or column.
fn Scene.tile(self, x: Int, y: Int) -> Tile {
  nearest = @tiles[y.clamp(0, @height - 1) * @width + x.clamp(0, @width - 1)]
  match (0 <= x < @width, y >= 0) {
    (true, true) => nearest
    (false, true) => Tile { row_glow: nearest.row_glow }
    (true, false) => Tile { column_glow: nearest.column_glow }
    (false, false) => Tile {}
  }
}

// A cell near a point: its share in the blend, and how that changes as the point moves.
type Tap { tile: Tile, weight: F32, slope: Vec2 }

// The weights are those of a quadratic B-spline.
fn Scene.taps(self, at: Vec2) -> [Tap; 9] {
  column = at.x.floor().to_int() else panic("a pixel's place is finite")
  row = at.y.floor().to_int() else panic("a pixel's place is finite")
  (across, across_slopes) = spline(shading.fract(at.x))
  (down, down_slopes) = spline(shading.fract(at.y))
  var taps = [Tap { tile: Tile {}, weight: 0.0, slope: vec2(0.0, 0.0) }; 9]
  for j in 0..3 {
    for i in 0..3 {
      taps[j * 3 + i] = Tap {
        tile: @tile(column + i - 1, row + j - 1),
        weight: across[i] * down[j],
        slope: vec2(across_slopes[i] * down[j], across[i] * down_slopes[j]),
      }
    }
  }

  taps
}

fn spline(t: F32) -> ([F32; 3], [F32; 3]) {
  ([(1.0 - t) * (1.0 - t) / 2.0, 0.5 + t * (1.0 - t), t * t / 2.0], [t - 1.0, 1.0 - 2.0 * t, t])
}

type Blend { amount: F32 = 0.0, slope: Vec2 = vec2(0.0, 0.0) }

fn blend(taps: [Tap], amount_in: fn(Tile) -> F32) -> Blend {
  var sum = Blend {}
  for tap in taps {
    amount = amount_in(tap.tile)
    sum.amount += tap.weight * amount
    sum.slope = sum.slope + tap.slope * amount
  }

  sum
}

// How much an edge faces the light, which is above and to the left. It's negative in the shade.
fn Blend.light(self) -> F32 { @slope.dot(vec2(0.5, 0.85)) }

// How much of the pixel at `at` is covered by `shape`, which is the blend of `matter`.
fn Scene.coverage(self, matter: Matter, shape: Blend, taps: [Tap], at: Vec2) -> F32 {
  rounded = smoothstep(outline - @blur * 0.6, outline + @blur * 0.6, shape.amount)
  own = taps[taps.size / 2].tile.matter
  distance = at.map(value => shading.fract(value) - 0.5).length()
  in_core = smoothstep(core_radius + @blur * 0.5, core_radius - @blur * 0.5, distance)
  if own == matter { return rounded + (1.0 - rounded) * in_core }

  // Ice stays behind the things that are painted over it.
  if matter is :ice and own is not :air { rounded } else { rounded * (1.0 - in_core) }
}

// `at` is in cells, from the grid's top left corner.
pub fn Scene.color_at(self, at: Vec2) -> Rgb {
  taps = @taps(at)
  glow = blend(taps, tile => tile.glow()).amount
  wall = wall_top.mix(wall_bottom, saturate(at.y / F32(@height)))
  var paint = wall.mix(warm_color, glow * 0.42)
  paint = @with_ice(paint, taps, at)

  // Of the other things here, only the one that has the greatest share is drawn.
  var thing = Tile {}, shape = Blend {}
  for tap in taps {
    if tap.tile.matter is :air | :ice or tap.tile.matter == thing.matter { continue }
    candidate = blend(taps, tile => if tile.matter == tap.tile.matter { 1.0 } else { 0.0 })
    if candidate.amount > shape.amount { (thing, shape) = (tap.tile, candidate) }
  }

  place = vec2(at.x, at.y - thing.fallen)
  coverage = @coverage(thing.matter, shape, taps, at)
  match thing.matter {
    :air | :ice => paint
    :insulation => paint.mix(lit(foam_color * (0.85 + 0.25 * noise(place * 2.6)), shape), coverage)
    :object(object) => {
      look = @looks[object]
      surface = lit(look.paint * (0.92 + 0.14 * noise(place * 0.9)), shape)
      paint.mix(surface.mix(ice_color, look.frost), coverage)
    }
  }
}

fn lit(paint: Rgb, shape: Blend) -> Rgb {
  light = shape.light()
  if light > 0.0 { paint.mix(white, light * 0.5) } else { paint * (1.0 + light * 0.55) }
}

fn Scene.with_ice(self, behind: Rgb, taps: [Tap], at: Vec2) -> Rgb {
  ice = blend(taps, tile => tile.ice)
  if ice.amount == 0.0 { return behind }

  // The ice goes on behind what's frozen into it, so there's no seam between them.
  filler = saturate(ice.amount * 6.0)
  body = blend(taps, tile => if tile.matter is :air | :ice { tile.ice } else { filler })
  nearest = taps.max_by(tap => tap.weight * tap.tile.ice) else panic("there are nine taps")
  place = vec2(at.x, at.y - nearest.tile.fallen)

  depth = blend(taps, tile => tile.depth).amount
  streaks = noise(vec2((place.x + place.y * 0.7) * 0.3, (place.y - place.x * 0.7) * 0.05))
  cloud = smoothstep(1.0, 12.0, depth) * (0.25 + 0.3 * noise(place * 0.22))
  rim = smoothstep(0.95, outline, body.amount) * (0.5 + 0.5 * body.light())
  whiteness = cloud + 0.2 * smoothstep(0.45, 0.9, streaks) + rim + 0.45 * @bubble(place)
  clear = behind.mix(ice_color, 0.62 + 0.2 * smoothstep(4.0, 0.5, depth))
  behind.mix(clear.mix(frost_color, saturate(whiteness)), @coverage(:ice, body, taps, at))
}

// About one cell in ten has a speck of trapped air. It's only for show.
fn Scene.bubble(self, place: Vec2) -> F32 {
  corner = place.map(value => value.floor())
  seed = (corner.x * 7919.0 + corner.y * 104729.0).to_int() else panic("a pixel's place is finite")
  if shading.random(seed) > 0.1 { return 0.0 }

  center = corner + vec2(0.3 + 0.4 * shading.random(seed + 1), 0.3 + 0.4 * shading.random(seed + 2))
  radius = 0.08 + 0.16 * shading.random(seed + 3)
  smoothstep(radius + @blur * 0.5, radius - @blur * 0.5, (place - center).length())
}
