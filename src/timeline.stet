// Writes down what happened, in order.
import unicode
import ./drawing { Drawing }
import ./exhibit { Exhibit }
import ./fate { Milestone }
import ./hours { Hours, is_open_at }

type Event { milestone: Milestone, text: Text }

// Hours, minutes and seconds, as in 26:05:09.
pub fn clock(time: Duration) -> Text {
  seconds = time.seconds()
  "{seconds / 3600}:{(seconds / 60 % 60).zero_pad(2)}:{(seconds % 60).zero_pad(2)}"
}

// A time as the frames give it: by the day and clock if there are hours, and otherwise as elapsed.
pub fn caption(hours: Hours?, time: Duration) -> Text {
  if hours is some(day) { day.day_and_clock(time) } else { clock(time) }
}

// This rounds down, so that it says 100% only when there's no ice left.
pub fn percent(melted: Size, original: Size) -> Text { "{melted * 100 / original}%" }

// `exhibit` has been run to its end.
pub fn report(drawing: Drawing, exhibit: Exhibit) -> Text {
  block = exhibit.block
  var text = "{drawing.title}\n\n{table_of_events(drawing, exhibit)}\n"
  for index, fate in exhibit.fates {
    name = drawing.objects[index].name
    match fate {
      :hidden => text.add("{name} is still hidden.\n")
      :showing(_) => text.add("{name} is still held by the ice.\n")
      :free(..) => if drawing.collects { text.add("{name} has not been picked up.\n") }
      :taken(..) => {}
    }
  }

  if drawing.hours is some(hours) {
    appearances = share_seen(hours, exhibit.fates.filter_map(fate => fate.appearance()))
    releases = share_seen(hours, exhibit.fates.filter_map(fate => fate.release()))
    text.add("Seen by visitors: appearances {appearances}, releases {releases}.\n")
  }

  text.add("Cells of ice: {block.original_ice} at the start, ")
  text.add("{block.melted_ice} melted, {block.frozen_ice()} still frozen.\n")
  text
}

fn share_seen(hours: Hours, milestones: [Milestone]) -> Text {
  "{milestones.count(milestone => is_open_at(hours, milestone.time))} of {milestones.size}"
}

fn table_of_events(drawing: Drawing, exhibit: Exhibit) -> Text {
  var rows: List<List<Text>> = [["Time", "Melted", "What happens"]]
  if drawing.hours is not none { rows[0].insert(1, "Clock") }
  for event in events(drawing, exhibit) {
    Milestone { time, melted_ice } = event.milestone
    var row: List<Text> = [clock(time), percent(melted_ice, exhibit.block.original_ice), event.text]
    if drawing.hours is some(hours) { row.insert(1, hours.day_and_clock(time)) }
    rows.push(row)
  }

  // All but the last column are aligned on the right.
  unicode.format_table(rows, List.filled(rows[0].size - 1, :right))
}

// At the same moment, the kinds come in the order that they're joined in here, and objects keep the
// drawing's order.
fn events(drawing: Drawing, exhibit: Exhibit) -> List<Event> {
  doors = exhibit.door_changes.map(milestone => Event {
    milestone,
    text: if is_open_at(drawing.hours, milestone.time) {
      "The doors open"
    } else {
      "The doors close"
    },
  })

  var appearances = List<Event>(), releases = List<Event>(), pickups = List<Event>()
  for index, fate in exhibit.fates {
    name = drawing.objects[index].name
    if fate.appearance() is some(milestone) {
      appearances.push(sight(drawing, milestone, "{name} appears"))
    }

    if fate.release() is some(milestone) {
      releases.push(sight(drawing, milestone, "{name} comes free"))
    }

    if fate.pickup() is some(milestone) {
      pickups.push(Event { milestone, text: "{name} is picked up" })
    }
  }

  block = exhibit.block
  ending = Event {
    milestone: Milestone { time: block.elapsed, melted_ice: block.melted_ice },
    text: if block.has_ice() { "Time is up" } else { "The last of the ice melts" },
  }

  (doors + appearances + releases + pickups + [ending]).sorted_by(event => event.milestone.time)
}

// An event that visitors come to see, and miss if we're closed.
fn sight(drawing: Drawing, milestone: Milestone, what: Str) -> Event {
  note = if is_open_at(drawing.hours, milestone.time) { "" } else { " (closed)" }
  Event { milestone, text: "{what}{note}" }
}

expect clock(0s) == "0:00:00" and clock(26h + 5m + 9900ms) == "26:05:09"
expect percent(999, 1000) == "99%" and percent(3, 3) == "100%"
