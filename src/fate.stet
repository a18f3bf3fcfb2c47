// What has happened to an object so far, and when.

// When something happened, and how many cells of ice had melted by then.
pub data Milestone { time: Duration, melted_ice: Size }

pub type Fate =
  | hidden
  | showing(appeared: Milestone)
  | free(appeared: Milestone, released: Milestone)
  | taken(appeared: Milestone, released: Milestone, picked_up: Milestone)

pub fn Fate.appearance(self) -> Milestone? {
  match self {
    :hidden => none
    :showing(appeared) | :free(appeared, _) | :taken(appeared, _, _) => appeared
  }
}

pub fn Fate.release(self) -> Milestone? {
  match self {
    :hidden | :showing(_) => none
    :free(_, released) | :taken(_, released, _) => released
  }
}

pub fn Fate.pickup(self) -> Milestone? {
  match self {
    :hidden | :showing(_) | :free(..) => none
    :taken(_, _, picked_up) => picked_up
  }
}

// An object that comes free while it's hidden appears at that moment too.
pub fn Fate.next(self, now: Milestone, is_bare: Bool, is_free: Bool) -> Fate {
  match self {
    :hidden if is_free => :free(now, now)
    :hidden if is_bare => :showing(now)
    :showing(appeared) if is_free => :free(appeared, now)
    else => self
  }
}

spec fn is_no_later(first: Milestone, second: Milestone) -> Bool {
  first.time <= second.time and first.melted_ice <= second.melted_ice
}

pub spec fn is_in_order(fate: Fate, now: Milestone) -> Bool {
  match fate {
    :hidden => true
    :showing(appeared) => is_no_later(appeared, now)
    :free(appeared, released) => is_no_later(appeared, released) and is_no_later(released, now)
    :taken(appeared, released, picked_up) => {
      is_no_later(appeared, released)
        and is_no_later(released, picked_up)
        and is_no_later(picked_up, now)
    }
  }
}

pub spec fn keeps_notes(before: [Fate], after: [Fate]) -> Bool {
  after.size == before.size and every object, was in before {
    (was.appearance() is none or after[object].appearance() == was.appearance())
      and (was.release() is none or after[object].release() == was.release())
      and (was.pickup() is none or after[object].pickup() == was.pickup())
  }
}
