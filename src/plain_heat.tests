// A plain version of one step's heating, in ordinary units. Each cell looks out of each of its four
// sides, with nothing kept from an earlier step. It has its own copy of every figure, so that a
// slip in the program's isn't in both.
import ./drawing { Drawing }
import ./grid { Grid, Matter }

// Watts per meter and kelvin, and joules per cubic meter and kelvin.
fn handbook(drawn: Drawing, matter: Matter) -> (F64, F64) {
  :object(object) = matter else return if matter is :ice { (2.2, 1.93e6) } else { (0.035, 4.0e4) }
  match drawn.objects[object].material {
    :metal => (16.0, 3.8e6)
    :stone => (2.5, 2.2e6)
    :glass => (1.0, 2.0e6)
    :shell => (2.0, 2.3e6)
    :bone => (0.4, 2.4e6)
    :plastic => (0.2, 1.6e6)
    :wood => (0.15, 1.0e6)
  }
}

// `heat` is as the block keeps it, in microjoules per cubic meter.
pub fn celsius(drawn: Drawing, matter: Matter, heat: Int) -> F64 {
  if matter is :ice and heat > 0 { return 0.0 }
  F64(heat) / 1.0e6 / handbook(drawn, matter).1
}

const directions = [(-1, 0), (1, 0), (0, -1), (0, 1)]

// The room's air starts above the drawing, and spreads until it stops.
fn open_air(grid: Grid) -> Set<(Int, Int)> {
  var open = Set.of([(-1, -1)])
  loop {
    before = open.size
    for y in -1..grid.height {
      for x in -1..=grid.width {
        if grid.matter_at(x, y) is :air
            and directions.any(((dx, dy)) => open.has((x + dx, y + dy))) {
          open.add((x, y))
        }
      }
    }

    if open.size == before { return open }
  }
}

// Something that a cell trades heat with, and the resistance from the cell's side to it.
type Contact { celsius: F64, resistance: F64 }

type World { drawn: read Drawing, grid: read Grid, heats: [Int], open: Set<(Int, Int)> }

fn World.meters(self) -> F64 { F64(@drawn.conditions.cell_size) / 1000.0 }

fn World.half_resistance(self, x: Int, y: Int) -> F64 {
  @meters() / 2.0 / handbook(@drawn, @grid.matter_at(x, y)).0
}

fn World.celsius_at(self, x: Int, y: Int) -> F64 {
  cell = @grid.cells[y * @grid.width + x]
  celsius(@drawn, cell.matter, @heats[cell.origin])
}

fn World.look(self, x: Int, y: Int, dx: Int, dy: Int) -> List<Contact> {
  room = F64(@drawn.conditions.room)
  warm = F64(@drawn.conditions.warm)
  sides = @drawn.warm_sides
  var far_x = x + dx, far_y = y + dy
  is_touching = far_y == @grid.height or @grid.matter_at(far_x, far_y) is not :air
  while far_y != @grid.height and @grid.matter_at(far_x, far_y) is :air {
    if far_x < 0 or far_x == @grid.width or far_y < 0 {
      is_warm = (dx < 0 and sides.left.has(y))
        or (dx > 0 and sides.right.has(y))
        or (dy < 0 and sides.top.has(x))
      if is_warm { return [Contact { celsius: warm, resistance: 1.0 / 25.0 }] }
      return [Contact { celsius: room, resistance: 1.0 / 14.0 }]
    }

    far_x += dx
    far_y += dy
  }

  facing = if far_y == @grid.height {
    Contact {
      celsius: if sides.tray.has(x) { warm } else { room },
      resistance: if is_touching { 1.0 / 20.0 } else { 1.0 / 4.0 },
    }
  } else {
    Contact {
      celsius: @celsius_at(far_x, far_y),
      resistance: @half_resistance(far_x, far_y) + if is_touching { 0.0 } else { 1.0 / 4.0 },
    }
  }

  if not @open.has((x + dx, y + dy)) { return [facing] }
  [facing, Contact { celsius: room, resistance: 1.0 / 4.0 }]
}

// What a cell gains in a step, in microjoules per cubic meter. `rounding` is the most that it can
// be changed by rounding conductances to whole numbers, and temperatures to millionths of a degree.
pub data Gain { heat: F64 = 0.0, rounding: F64 = 0.0 }

// `heats` and the result have an item for each origin.
pub fn gains(drawn: Drawing, grid: Grid, heats: [Int]) -> List<Gain> {
  world = World { drawn, grid, heats, open: open_air(grid) }
  seconds = 0.05 * F64(drawn.conditions.cell_size * drawn.conditions.cell_size)
  var gained = List.filled(heats.size, Gain {})
  for index, cell in grid.cells {
    if cell.matter is :air { continue }
    (x, y) = (index % grid.width, index / grid.width)
    for contact in directions.flat_map(((dx, dy)) => world.look(x, y, dx, dy)) {
      conductance = seconds / world.meters() / (world.half_resistance(x, y) + contact.resistance)
      difference = (contact.celsius - world.celsius_at(x, y)) * 1.0e6
      gained[cell.origin].heat += conductance * difference
      gained[cell.origin].rounding += 0.5 * difference.abs() + 2.0 * (conductance + 1.0)
    }
  }

  gained
}
