// Watches the block melt, and notes when each object appears, comes free and is picked up.
import ./air
import ./block { Block }
import ./contact { is_any_part_reached, is_sealed_in, is_touched, touches_ice }
import ./drawing { Drawing }
import ./fate { Fate, Milestone, is_in_order, keeps_notes }
import ./grid { Grid }
import ./hours { is_open_at }

// `fates` has an item for each of the drawing's objects.
pub type Exhibit {
  pub readonly block: Block,
  pub readonly fates: List<Fate>,
  pub readonly door_changes: List<Milestone> = [],
  collects: Bool,
}
  // An object that's still waiting to be released has ice against it, or is sealed in.
  claim every object, fate in @fates {
    fate.release() is not none
      or touches_ice(@block.grid, object)
      or is_sealed_in(@block.grid, object)
  }

  // However one came to be released, neither is so until things can move, because more has melted
  // or something has been picked up.
  claim every object, fate in @fates {
    if fate is :free(_, released) and is_undisturbed(released, @block, @fates) {
      not touches_ice(@block.grid, object) and not is_sealed_in(@block.grid, object)
    }
  }

  // Nor is one sealed in when it has just appeared.
  claim every object, fate in @fates {
    if fate.appearance() is some(appeared) and is_undisturbed(appeared, @block, @fates) {
      not is_sealed_in(@block.grid, object)
    }
  }

  // A find is picked up only while we're open, and only if the drawing says so. Then it's gone.
  claim every object, fate in @fates {
    if fate.pickup() is some(picked_up) {
      @collects
        and is_open_at(@block.hours(), picked_up.time)
        and @block.grid.amount_of(:object(object)) == 0
    }
  }

  // An object appears, is released and is picked up in that order, and nothing is noted ahead of
  // the clock.
  claim every fate in @fates { is_in_order(fate, milestone_of(@block)) }
  // What has been noted is never changed.
  claim every method { keeps_notes(old @fates, @fates) }
  // Nothing else leaves the scene but melted ice.
  claim every method { keeps_the_rest((old @block).grid, @block.grid, @fates) }
  // The settings stay as they were drawn.
  claim every method {
    @collects == old @collects and @block.hours() == (old @block).hours()
  }

fn milestone_of(block: Block) -> Milestone {
  claim result.time == block.elapsed and result.melted_ice == block.melted_ice

  Milestone { time: block.elapsed, melted_ice: block.melted_ice }
}

// Whether nothing has melted since then, and nothing has been picked up then or since.
spec fn is_undisturbed(since: Milestone, block: Block, fates: [Fate]) -> Bool {
  since.melted_ice == block.melted_ice and every fate in fates {
    if fate.pickup() is some(picked_up) { picked_up.time < since.time }
  }
}

// All the insulation is still there, and so is all of each object that hasn't been picked up.
spec fn keeps_the_rest(before: Grid, after: Grid, fates: [Fate]) -> Bool {
  after.amount_of(:insulation) == before.amount_of(:insulation) and every object, fate in fates {
    fate is :taken(..) or after.amount_of(:object(object)) == before.amount_of(:object(object))
  }
}

pub fn Exhibit.new(drawing: Drawing) -> Exhibit {
  claim result.fates.size == drawing.objects.size
  claim result.collects == drawing.collects and result.block.hours() == drawing.hours
  claim not result.has_pickup_due()
  claim drawing.collects or is_fair_start(result)

  var exhibit = new_before_pickups(drawing)
  exhibit.pick_up_all_rounds()
  exhibit
}

fn new_before_pickups(drawing: Drawing) -> Exhibit {
  claim result.fates.size == drawing.objects.size
  claim result.collects == drawing.collects and result.block.hours() == drawing.hours
  claim every fate in result.fates { fate is not :taken(..) }
  claim is_fair_start(result)

  block = Block.new(drawing)
  fates = judge_appearances_and_releases(block, List.filled(drawing.objects.size, Fate.hidden))
  Exhibit { block, fates, collects: drawing.collects }
}

// No ice touches an object that's free, and any that's sealed in is hidden.
spec fn is_fair_start(exhibit: Exhibit) -> Bool {
  every object, fate in exhibit.fates {
    (fate is not :free(..) or not touches_ice(exhibit.block.grid, object))
      and (fate is :hidden or not is_sealed_in(exhibit.block.grid, object))
  }
}

// Takes every whole step that fits before `time`, but stops when the last of the ice has melted.
pub fn Exhibit.run_until(edit self, time: Duration) {
  claim @block.elapsed == old @block.elapsed or old @block.elapsed < @block.elapsed <= time
  claim not @block.has_ice() or @block.elapsed + @block.step_length() > time
  claim if not (old @block).has_ice() { @block.elapsed == old @block.elapsed }
  claim if not (old self).has_pickup_due() { not @has_pickup_due() }

  while @block.has_ice() and @block.elapsed + @block.step_length() <= time { @step() }
}

fn Exhibit.step(edit self) {
  claim @block.elapsed == old @block.elapsed + (old @block).step_length()
  claim if not (old self).has_pickup_due() { not @has_pickup_due() }
  claim @collects or is_fair_judgment(old @fates, @fates, @block)

  if @step_before_pickups() { @pick_up_all_rounds() }
}

// Returns whether the block's shape or the doors changed.
fn Exhibit.step_before_pickups(edit self) -> Bool {
  claim @block.elapsed == old @block.elapsed + (old @block).step_length()
  claim result or @has_pickup_due() == (old self).has_pickup_due()
  claim is_fair_judgment(old @fates, @fates, @block)
  claim every object, fate in @fates { fate.pickup() == (old @fates)[object].pickup() }

  // Nothing happens to an object while it's sealed in.
  claim every object, fate in @fates {
    if is_sealed_in(@block.grid, object) { fate == (old @fates)[object] }
  }

  // Each change of the doors is noted when it takes effect.
  claim @door_changes
    == if @block.is_open == old @block.is_open {
      old @door_changes
    } else {
      old @door_changes + [milestone_of(@block)]
    }

  was_open = @block.is_open
  has_melted = @block.step()
  if has_melted { @fates = judge_appearances_and_releases(@block, @fates) }
  if @block.is_open != was_open { @door_changes.push(milestone_of(@block)) }
  has_melted or @block.is_open != was_open
}

// An object is released only when no ice touches it. It neither appears nor is released while it's
// sealed in, and the time that's noted for either is now.
spec fn is_fair_judgment(before: [Fate], after: [Fate], block: Block) -> Bool {
  after.size == before.size and every object, fate in after {
    (if before[object].release() is none and fate.release() is some(released) {
      not touches_ice(block.grid, object)
        and not is_sealed_in(block.grid, object)
        and released == milestone_of(block)
    })
      and (if before[object] is :hidden and fate.appearance() is some(appeared) {
        not is_sealed_in(block.grid, object) and appeared == milestone_of(block)
      })
  }
}

// One round of pickups can lead to another, at the same time.
fn Exhibit.pick_up_all_rounds(edit self) {
  claim not @has_pickup_due()
  claim (old self).has_pickup_due() or identical(self, old self)
  claim @block.elapsed == old @block.elapsed and @door_changes == old @door_changes

  while @pick_up_one_round() {}
}

// Picks up all the finds that qualify, together, and judges the rest again when they've fallen.
// Returns whether there were any.
fn Exhibit.pick_up_one_round(edit self) -> Bool {
  claim result == (old self).has_pickup_due()
  claim result or identical(self, old self)
  claim @block.elapsed == old @block.elapsed and @door_changes == old @door_changes
  claim is_fair_judgment(old @fates, @fates, @block)
  claim every object, fate in @fates {
    fate.pickup()
      == if (old self).is_due(object) {
        some(milestone_of(@block))
      } else {
        (old @fates)[object].pickup()
      }
  }

  // Staff are never sent in at night, or for a find that's still in the ice.
  claim every object, was in old @fates {
    if was is not :taken(..) and @fates[object] is :taken(..) {
      (old @block).is_open and was is :free(..) and not touches_ice((old @block).grid, object)
    }
  }

  if not (@collects and @block.is_open) { return false }

  open_to_air = air.find_reached(@block.grid, :any_solid)
  is_chosen = List.filled_by(@fates.size, object => {
    @fates[object] is :free(..)
      and not is_touched(@block.grid, object)
      and is_any_part_reached(@block.grid, object, open_to_air)
  })

  if not is_chosen.has(true) { return false }

  now = milestone_of(@block)
  fates = List.filled_by(@fates.size, object => match @fates[object] {
    :free(appeared, released) if is_chosen[object] => Fate.taken(appeared, released, now)
    else => @fates[object]
  })

  @block.remove(is_chosen)
  @fates = judge_appearances_and_releases(@block, fates)
  true
}

// The rule for a pickup, which doesn't ask what has been noted of the find.
spec fn Exhibit.is_due(self, object: Size) -> Bool {
  @collects
    and @block.is_open
    and not touches_ice(@block.grid, object)
    and any index, cell in @block.grid.cells {
      cell.matter == :object(object)
        and air.find_reached(@block.grid, :any_solid).get(index) == true
    }
}

spec fn Exhibit.has_pickup_due(self) -> Bool {
  any object in 0..@fates.size { @is_due(object) }
}

// Every appearance and release is decided here, from the block's present shape. An object is bare
// if the room's air reaches it, loose if no ice touches it, and free if it's loose and not sealed
// in.
fn judge_appearances_and_releases(block: Block, fates: [Fate]) -> List<Fate> {
  is_loose = List.filled_by(fates.size, object => {
    fates[object].release() is none and not is_touched(block.grid, object)
  })

  // Only a loose object needs the second search, and there seldom is one.
  open_to_air = air.find_reached(block.grid, :any_solid)
  unsealed: List<Bool> = if is_loose.has(true) { air.find_reached(block.grid, :ice) } else { [] }
  now = milestone_of(block)
  List.filled_by(fates.size, object => {
    if fates[object].release() is not none { return fates[object] }
    is_bare = is_any_part_reached(block.grid, object, open_to_air)
    is_free = is_loose[object] and is_any_part_reached(block.grid, object, unsealed)
    fates[object].next(now, is_bare, is_free)
  })
}
