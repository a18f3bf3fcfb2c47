// The chart under the scene. Each object has a lane, which fills in as time goes by: dim while the
// object is hidden, in its own color from when it appears, and up to a white mark where it's freed.
// That stretch may have no length, so a square beside the name has the color too.
// A band behind the lanes shows each stretch for which we're closed.
import shading { Rgb, white }
import ./canvas { Area, Canvas, color }
import ./drawing { Drawing }
import ./exhibit { Exhibit }
import ./fate { Fate }
import ./font
import ./hours { Hours, is_open_at }
import ./scene
import ./timeline

// Sizes are in pixels.
pub const lane_height = 24
const max_name_width = 16 * font.advance
const spacing = 12
const swatch_size = 10

pub const dim_color = color(0x8293ad)
pub const closed_color = color(0x463a78)
const track_color = color(0x18233b)
const hidden_color = color(0x3a5578)

// `total` is how long the whole time-lapse lasts.
pub fn draw(edit canvas: Canvas, area: Area, drawing: Drawing, exhibit: Exhibit, total: Duration) {
  widest = drawing.objects.map(object => font.width(object.name)).max() else return
  name_width = min(widest, max_name_width)
  status_width = widest_status(drawing, total) * font.advance
  status_x = area.x + area.width - status_width
  track_x = area.x + name_width + spacing
  for index, fate in exhibit.fates {
    y = area.y + index * lane_height
    paint = scene.object_color(drawing, index)
    text_color = if fate is :hidden { dim_color } else { white }
    name = Area { x: area.x, y, width: name_width, height: font.height }
    if fate is not :hidden {
      swatch = Area {
        x: area.x - swatch_size - 6,
        y: y + 2,
        width: swatch_size,
        height: swatch_size,
      }

      canvas.fill(swatch, paint)
    }

    font.draw(edit canvas, drawing.objects[index].name, name, text_color)
    font.draw(
      edit canvas,
      status(fate, drawing.hours),
      Area { ..name, x: status_x, width: status_width },
      text_color,
    )

    track = Area { x: track_x, y: y + 2, width: status_x - spacing - track_x, height: 10 }
    lane = Lane { track, total }
    draw_closed(edit canvas, lane, drawing.hours, exhibit.block.step_length())
    draw_lane(edit canvas, lane, fate, exhibit.block.elapsed, paint)
  }
}

fn status(fate: Fate, hours: Hours? = none) -> Text {
  (word, latest) = match fate {
    :hidden => return "hidden"
    :showing(appeared) if is_open_at(hours, appeared.time) => ("seen", appeared)
    :showing(appeared) => ("bare", appeared)  // Nobody was there to see it.
    :free(_, released) => ("free", released)
    :taken(_, _, picked_up) => ("taken", picked_up)
  }

  "{word} {timeline.caption(hours, latest.time).pad_start(8)}"
}

// In letters. It's the same in every frame, so that the tracks stay still.
fn widest_status(drawing: Drawing, total: Duration) -> Int {
  word = if drawing.collects { "taken " } else { "free " }
  word.size + if drawing.hours is some(hours) { hours.day_and_clock(total).size } else { 10 }
}

type Lane { track: Area, total: Duration }

fn Lane.x_at(self, time: Duration) -> Int {
  if @total == 0s { return @track.x }  // Then everything happens at the start.
  @track.x + @track.width * time.ms() / @total.ms()
}

fn Lane.between(self, from: Duration, to: Duration) -> Area {
  Area { ..@track, x: @x_at(from), width: @x_at(to) - @x_at(from) }
}

// The last moment that `x_at` puts in this column.
fn Lane.time_at(self, x: Int) -> Duration {
  if @total == 0s { return 0s }
  Duration.from_ms(((x + 1 - @track.x) * @total.ms() - 1) / @track.width)
}

// A moment is open or closed as the start of its step is, so the band agrees with the timeline.
fn draw_closed(edit canvas: Canvas, lane: Lane, hours: Hours?, step_length: Duration) {
  top = lane.track.y - (lane_height - lane.track.height) / 2
  for x in lane.track.x..lane.track.x + lane.track.width {
    steps = lane.time_at(x).ms() / step_length.ms()
    if not is_open_at(hours, step_length * steps) {
      canvas.fill(Area { x, y: top, width: 1, height: lane_height }, closed_color)
    }
  }
}

fn draw_lane(edit canvas: Canvas, lane: Lane, fate: Fate, now: Duration, paint: Rgb) {
  appeared = fate.appearance()?.time else now
  released = fate.release()?.time else now
  canvas.fill(lane.track, track_color)
  canvas.fill(lane.between(0s, appeared), hidden_color)
  canvas.fill(lane.between(appeared, released), paint)
  if fate.release() is not none {
    mark = Area { x: lane.x_at(released) - 1, y: lane.track.y - 3, width: 3, height: 16 }
    canvas.fill(mark, white)
  }
}
