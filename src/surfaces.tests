import ./sketches
import ./substance { Material }

// With cells of 10 mm a step is 5 s, so a rate of 1 W/m²K is a conductance of 500.
const conditions = Conditions { cell_size: 10, room: 20, warm: 50 }

fn paths_in(text: Str, warm: WarmSides = WarmSides {}) -> Paths {
  grid = sketches.from_text(text)
  substances =
    grid.cells.map(cell => if cell.matter is :ice { substance.ice } else { substance.foam })
  find_paths(grid, substances, conditions, warm)
}

// The temperature and conductance of each source that reaches a cell, in order.
fn sources_of(paths: Paths, cell: Size) -> List<(Int, Int)> {
  paths.sources
    .filter(source => source.cell == cell)
    .map(source => (source.temperature / heat.degree, source.conductance))
    .sorted()
}

// Half a cell of ice resists by 0.005 / 2.2, so the room gives it 500 / (0.00227 + 1 / 14).
const from_room = (20, 6784)
const from_warm_side = (50, 11828)
const from_tray = (20, 9565)
const across_gap = (20, 1982)

test "a lone cell faces the room on three sides, and lies on the tray" {
  expect sources_of(paths_in("#"), 0) == [from_room, from_room, from_room, from_tray]
}

test "each warm side warms the first thing in its way, and nothing behind that" {
  across = paths_in(".##.", WarmSides { left: Set.of([0]) })
  expect sources_of(across, 1) == [from_room, from_tray, from_warm_side]
  expect sources_of(across, 2) == [from_room, from_room, from_tray]

  back = paths_in(".##.", WarmSides { right: Set.of([0]) })
  expect sources_of(back, 1) == [from_room, from_room, from_tray]
  expect sources_of(back, 2) == [from_room, from_tray, from_warm_side]

  upright = paths_in("#/#", WarmSides { top: Set.of([0]), tray: Set.of([0]) })
  expect sources_of(upright, 0) == [from_room, from_room, from_warm_side]
  expect sources_of(upright, 1) == [from_room, from_room, (50, 9565)]
}

test "ice conducts well, foam badly, and a gap worse still" {
  expect paths_in("##").links == [Link { from: 0, to: 1, conductance: 110_000 }]
  expect paths_in("#/%").links == [Link { from: 0, to: 1, conductance: 3_445 }]
  expect paths_in("#..#").links == [Link { from: 0, to: 3, conductance: 1_964 }]
}

test "a draft gets into an open gap, but not into a sealed one" {
  expect sources_of(paths_in("%%.%/%#.%"), 5) == [across_gap, from_tray]
  expect sources_of(paths_in("%%%%/%#.%"), 5) == [from_tray]
  expect sources_of(paths_in("%%%/%#%/%.."), 4) == [across_gap, across_gap]
  expect sources_of(paths_in("%%%/%#%/%.%"), 4) == [across_gap]
}

// If a cell's conductances add up to no more than its capacity, one step can't carry its
// temperature past those around it. A cell has four sides, and the worst case has them all alike.
test "no cell overshoots in a step, whatever its size, substance and neighbors" {
  substances = Material.all.map(material => material.substance) + [substance.ice, substance.foam]
  all = Set.of([0, 1, 2, 3, 4])
  warm = WarmSides { left: all, right: all, top: all, tray: all }
  grids =
    ["A", ".B./BAB/.B.", "..B../...../B.A.B/...../..B.."].map(text => sketches.from_text(text))
  for cell_size in 1..=100 {
    for grid in grids {
      center = grid.cells.size / 2
      for own in substances {
        for other in substances {
          by_origin = grid.cells.map(cell => if cell.origin == center { own } else { other })
          paths = find_paths(grid, by_origin, Conditions { cell_size }, warm)
          inside = paths.links.filter(link => link.from == center or link.to == center)
          outside = sources_of(paths, center)
          expect inside.sum(link => link.conductance) + outside.sum(source => source.1)
            <= own.capacity
        }
      }
    }
  }
}
