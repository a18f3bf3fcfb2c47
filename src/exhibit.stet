// Watches the block melt, and notes when each object appears and when it comes free.
import ./air
import ./block { Block }
import ./drawing { Drawing }
import ./grid { Grid, Matter }

// When something happened, and how many cells of ice had melted by then.
pub data Milestone { time: Duration, melted_ice: Size }

pub type Fate =
  | hidden
  | showing(appeared: Milestone)
  | free(appeared: Milestone, released: Milestone)

pub fn Fate.appearance(self) -> Milestone? {
  match self {
    :hidden => none
    :showing(appeared) | :free(appeared, _) => appeared
  }
}

pub fn Fate.release(self) -> Milestone? {
  match self {
    :hidden | :showing(_) => none
    :free(_, released) => released
  }
}

// `fates` has an item for each of the drawing's objects.
pub type Exhibit {
  pub readonly block: Block,
  pub readonly fates: List<Fate>,
  pub readonly door_changes: List<Milestone> = [],
}
  // An object that's still waiting to be released has ice against it, or is sealed in.
  claim every object, fate in @fates {
    fate is :free(..) or touches_ice(@block.grid, object) or is_sealed_in(@block.grid, object)
  }

  // However one came to be released, neither is so until more has melted and things can move.
  claim every object, fate in @fates {
    if fate is :free(_, released) and released.melted_ice == @block.melted_ice {
      not touches_ice(@block.grid, object) and not is_sealed_in(@block.grid, object)
    }
  }

  // Nor is one sealed in when it has just appeared.
  claim every object, fate in @fates {
    if fate.appearance() is some(appeared) and appeared.melted_ice == @block.melted_ice {
      not is_sealed_in(@block.grid, object)
    }
  }

  // An object appears no later than it's released, and nothing is noted ahead of the clock.
  claim every fate in @fates { is_in_order(fate, milestone_of(@block)) }
  // What has been noted is never changed.
  claim every method { keeps_notes(old @fates, @fates) }

fn milestone_of(block: Block) -> Milestone {
  claim result.time == block.elapsed and result.melted_ice == block.melted_ice

  Milestone { time: block.elapsed, melted_ice: block.melted_ice }
}

spec fn is_no_later(first: Milestone, second: Milestone) -> Bool {
  first.time <= second.time and first.melted_ice <= second.melted_ice
}

spec fn is_in_order(fate: Fate, now: Milestone) -> Bool {
  match fate {
    :hidden => true
    :showing(appeared) => is_no_later(appeared, now)
    :free(appeared, released) => is_no_later(appeared, released) and is_no_later(released, now)
  }
}

spec fn keeps_notes(before: [Fate], after: [Fate]) -> Bool {
  after.size == before.size and every object, was in before {
    (was.appearance() is none or after[object].appearance() == was.appearance())
      and (was.release() is none or after[object].release() == was.release())
  }
}

pub fn Exhibit.new(drawing: Drawing) -> Exhibit {
  claim result.fates.size == drawing.objects.size
  claim every object, fate in result.fates {
    if fate is :free(..) { not touches_ice(result.block.grid, object) }
  }

  claim every object, fate in result.fates {
    fate is :hidden or not is_sealed_in(result.block.grid, object)
  }

  block = Block.new(drawing)
  fates = observe(block, List.filled(drawing.objects.size, Fate.hidden))
  Exhibit { block, fates }
}

// Takes every whole step that fits before `time`, but stops when the last of the ice has melted.
pub fn Exhibit.run_until(edit self, time: Duration) {
  claim @block.elapsed == old @block.elapsed or old @block.elapsed < @block.elapsed <= time
  claim not @block.has_ice() or @block.elapsed + @block.step_length() > time
  claim if not (old @block).has_ice() { @block.elapsed == old @block.elapsed }

  while @block.has_ice() and @block.elapsed + @block.step_length() <= time { @step() }
}

fn Exhibit.step(edit self) {
  claim @block.elapsed == old @block.elapsed + (old @block).step_length()

  // An object is released only when no ice touches it, and the time that's noted is now.
  claim @fates.size == (old @fates).size
  claim every object, fate in @fates {
    if fate is :free(_, released) and (old @fates)[object] is not :free(..) {
      not touches_ice(@block.grid, object) and released == milestone_of(@block)
    }
  }

  // So is the time of a new appearance.
  claim every object, fate in @fates {
    if (old @fates)[object] is :hidden and fate.appearance() is some(appeared) {
      appeared == milestone_of(@block)
    }
  }

  // Nothing happens to an object while it's sealed in.
  claim every object, fate in @fates {
    if is_sealed_in(@block.grid, object) { fate == (old @fates)[object] }
  }

  // Each change of the doors is noted when it takes effect.
  claim @door_changes
    == if @block.is_open == old @block.is_open {
      old @door_changes
    } else {
      old @door_changes + [milestone_of(@block)]
    }

  was_open = @block.is_open
  if @block.step() { @fates = observe(@block, @fates) }
  if @block.is_open != was_open { @door_changes.push(milestone_of(@block)) }
}

fn observe(block: Block, fates: [Fate]) -> List<Fate> {
  is_loose = List.filled_by(fates.size, object => {
    fates[object] is not :free(..) and not is_touched(block.grid, object)
  })

  // Only a loose object needs the second search, and there seldom is one.
  open_to_air = air.find_reached(block.grid, :any_solid)
  unsealed: List<Bool> = if is_loose.has(true) { air.find_reached(block.grid, :ice) } else { [] }
  now = milestone_of(block)
  List.filled_by(fates.size, object => {
    if fates[object] is :free(..) { return fates[object] }
    is_bare = is_any_part_reached(block.grid, object, open_to_air)
    is_held = not (is_loose[object] and is_any_part_reached(block.grid, object, unsealed))
    fates[object].next(now, is_bare, is_held)
  })
}

fn Fate.next(self, now: Milestone, is_bare: Bool, is_held: Bool) -> Fate {
  match self {
    :hidden if not is_held => :free(now, now)
    :hidden if is_bare => :showing(now)
    :showing(appeared) if not is_held => :free(appeared, now)
    else => self
  }
}

fn is_any_part_reached(grid: Grid, object: Size, is_reached: [Bool]) -> Bool {
  for index, cell in grid.cells {
    if cell.matter == :object(object) and is_reached[index] { return true }
  }

  false
}

// Whether there's no way from the object to the room that avoids ice.
spec fn is_sealed_in(grid: Grid, object: Int) -> Bool {
  every index, cell in grid.cells {
    if cell.matter is :object(found) and found == object { not air.has_way_out(grid, index) }
  }
}

// Whether any cell of ice shares a side or a corner with any cell of the object.
spec fn touches_ice(grid: Grid, object: Int) -> Bool {
  any y in 0..grid.height {
    any x in 0..grid.width {
      grid.matter_at(x, y) is :object(found) and found == object and is_near_ice(grid, x, y)
    }
  }
}

spec fn is_near_ice(grid: Grid, x: Int, y: Int) -> Bool {
  any ice_y in 0..grid.height {
    any ice_x in 0..grid.width {
      grid.matter_at(ice_x, ice_y) is :ice and (ice_x - x).abs() <= 1 and (ice_y - y).abs() <= 1
    }
  }
}

fn is_touched(grid: Grid, object: Size) -> Bool {
  claim result == touches_ice(grid, object)

  for y in 0..grid.height {
    for x in 0..grid.width {
      if grid.matter_at(x, y) == :object(object) and has_ice_around(grid, x, y) { return true }
    }
  }

  false
}

fn has_ice_around(grid: Grid, x: Size, y: Size) -> Bool {
  claim result == is_near_ice(grid, x, y)

  for near_y in y - 1..y + 2 {
    for near_x in x - 1..x + 2 {
      if grid.matter_at(near_x, near_y) is :ice { return true }
    }
  }

  false
}
