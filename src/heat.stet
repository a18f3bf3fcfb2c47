// Moves heat between cells. Temperatures are in millionths of a degree Celsius. A cell's heat is in
// microjoules per cubic meter, and is 0 at 0 °C with nothing melted. Both are whole numbers, so
// that one cell gains exactly what another loses.
import ./substance { Substance }

pub const degree = 1_000_000

// What ice at 0 °C still has to take in to melt: 334 kJ for each of 917 kg in a cubic meter.
pub const melting_heat = 306_278_000_000_000

pub fn heat_at(substance: Substance, celsius: Int) -> Int { substance.capacity * celsius * degree }

pub fn temperature_of(substance: Substance, heat: Int) -> Int { heat / substance.capacity }

// Ice stays at 0 °C for as long as it's melting.
pub fn temperature_of_ice(heat: Int) -> Int {
  claim result <= 0

  temperature_of(substance.ice, min(heat, 0))
}

// Cells are named by their origins. A conductance is the heat that passes in one step, for each
// unit of difference in temperature.
pub data Link { from: Size, to: Size, conductance: Int }
pub data Source { cell: Size, temperature: Int, conductance: Int }
pub data Paths { links: List<Link> = [], sources: List<Source> = [] }

pub spec fn heat_from(sources: [Source], temperatures: [Int]) -> Int {
  sources.sum(source => {
    source.conductance * (source.temperature - (temperatures.get(source.cell) else 0))
  })
}

spec fn heat_through(link: Link, temperatures: [Int]) -> Int {
  link.conductance * ((temperatures.get(link.from) else 0) - (temperatures.get(link.to) else 0))
}

spec fn gain_by_links(cell: Int, links: [Link], temperatures: [Int]) -> Int {
  links.sum(link => {
    passed = heat_through(link, temperatures)
    (if link.to == cell { passed } else { 0 }) - (if link.from == cell { passed } else { 0 })
  })
}

spec fn gain_by_sources(cell: Int, sources: [Source], temperatures: [Int]) -> Int {
  sources.sum(source => {
    difference = source.temperature - (temperatures.get(source.cell) else 0)
    if source.cell == cell { source.conductance * difference } else { 0 }
  })
}

// Each cell has gained just what its own paths bring it.
pub spec fn has_flowed(before: [Int], after: [Int], temperatures: [Int], paths: Paths) -> Bool {
  after.size == before.size and every cell in 0..after.size {
    after[cell]
      == before[cell]
        + gain_by_links(cell, paths.links, temperatures)
        + gain_by_sources(cell, paths.sources, temperatures)
  }
}

// Lets heat flow for one step, from the temperatures that the cells had at its start.
pub fn flow(edit heats: [Int], temperatures: [Int], paths: Paths) {
  // Spreading heat neither makes nor loses any. The total changes only by what the sources give.
  claim heats.sum() == (old heats).sum() + heat_from(paths.sources, temperatures)
  claim has_flowed(old heats, heats, temperatures, paths)

  for done, link in paths.links {
    invariant heats.sum() == (old heats).sum()
    invariant every cell in 0..heats.size {
      heats[cell] == (old heats)[cell] + gain_by_links(cell, paths.links[..done], temperatures)
    }

    passed = link.conductance * (temperatures[link.from] - temperatures[link.to])
    heats[link.from] -= passed
    heats[link.to] += passed
  }

  for done, source in paths.sources {
    invariant heats.sum() == (old heats).sum() + heat_from(paths.sources[..done], temperatures)
    invariant every cell in 0..heats.size {
      heats[cell]
        == (old heats)[cell]
          + gain_by_links(cell, paths.links, temperatures)
          + gain_by_sources(cell, paths.sources[..done], temperatures)
    }

    heats[source.cell] += source.conductance * (source.temperature - temperatures[source.cell])
  }
}

test "ice warms up to 0 °C, and stays there while it melts" {
  expect temperature_of_ice(heat_at(substance.ice, -15)) == -15 * degree
  expect temperature_of_ice(each(0, 1, melting_heat - 1, melting_heat)) == 0
}

test "heat flows from warm to cold" {
  var heats = [100, 0, 0]
  paths = Paths {
    links: [Link { from: 1, to: 0, conductance: 2 }],
    sources: [Source { cell: 2, temperature: 7, conductance: 3 }],
  }

  flow(edit heats, [10, 0, 0], paths)
  expect heats == [80, 20, 21]
}
