// Writes down what happened, in order.
import unicode
import ./drawing { Drawing }
import ./exhibit { Exhibit, Milestone }

type Event { milestone: Milestone, text: Text }

// Hours, minutes and seconds, as in 26:05:09.
pub fn clock(time: Duration) -> Text {
  seconds = time.seconds()
  "{seconds / 3600}:{(seconds / 60 % 60).zero_pad(2)}:{(seconds % 60).zero_pad(2)}"
}

// This rounds down, so that it says 100% only when there's no ice left.
pub fn percent(melted: Size, original: Size) -> Text { "{melted * 100 / original}%" }

// `exhibit` has been run to its end.
pub fn report(drawing: Drawing, exhibit: Exhibit) -> Text {
  block = exhibit.block
  var rows: List<List<Text>> = [["Time", "Melted", "What happens"]]
  for event in events(drawing, exhibit) {
    melted = percent(event.milestone.melted_ice, block.original_ice)
    rows.push([clock(event.milestone.time), melted, event.text])
  }

  var text = "{drawing.title}\n\n{unicode.format_table(rows, [:right, :right])}\n"
  for index, fate in exhibit.fates {
    name = drawing.objects[index].name
    match fate {
      :hidden => text.add("{name} is still hidden.\n")
      :showing(_) => text.add("{name} is still held by the ice.\n")
      :free(..) => {}
    }
  }

  text.add("Cells of ice: {block.original_ice} at the start, ")
  text.add("{block.melted_ice} melted, {block.frozen_ice()} still frozen.\n")
  text
}

// At the same moment, appearances come before releases, and objects keep the drawing's order.
fn events(drawing: Drawing, exhibit: Exhibit) -> List<Event> {
  var appearances = List<Event>(), releases = List<Event>()
  for index, fate in exhibit.fates {
    name = drawing.objects[index].name
    if fate.appearance() is some(milestone) {
      appearances.push(Event { milestone, text: "{name} appears" })
    }

    if fate.release() is some(milestone) {
      releases.push(Event { milestone, text: "{name} comes free" })
    }
  }

  block = exhibit.block
  ending = Event {
    milestone: Milestone { time: block.elapsed, melted_ice: block.melted_ice },
    text: if block.has_ice() { "Time is up" } else { "The last of the ice melts" },
  }

  (appearances + releases + [ending]).sorted_by(event => event.milestone.time)
}

expect clock(0s) == "0:00:00" and clock(26h + 5m + 9900ms) == "26:05:09"
expect percent(999, 1000) == "99%" and percent(3, 3) == "100%"
