// The chart under the scene. Each object has a lane, which fills in as time goes by: dim while the
// object is hidden, in its own color from when it appears, and up to a white mark where it's freed.
// That stretch may have no length, so a square beside the name has the color too.
// A band behind the lanes shows each stretch for which we're closed.
import shading { Rgb, white }
import ./canvas { Area, Canvas, color }
import ./drawing { Drawing }
import ./exhibit { Exhibit }
import ./fate { Fate, Milestone }
import ./font
import ./hours { Hours, is_open_at }
import ./scene
import ./timeline

// Sizes are in pixels.
pub const lane_height = 24
const max_name_width = 16 * font.advance
const spacing = 12
const swatch_size = 10

pub const dim_color = color(0x8293ad)
pub const closed_color = color(0x463a78)
const track_color = color(0x18233b)
const hidden_color = color(0x3a5578)

// With no hours, a status has room for an elapsed time up to this, and a longer one is cut short.
const longest_elapsed = 9999h + 59m + 59s

// Where each part of an object's lane goes, from left to right.
type Lane { swatch: Area, name: Area, track: Track, status: Area }

// Time runs along a track, from the start at its left end to `total` at its right.
type Track { area: Area, total: Duration }

// `total` is how long the whole time-lapse lasts.
pub fn draw(edit canvas: Canvas, area: Area, drawing: Drawing, exhibit: Exhibit, total: Duration) {
  for object, lane in lay_out_lanes(area, drawing, total) {
    draw_lane(edit canvas, lane, drawing, exhibit, object)
  }
}

// This doesn't depend on how far the melt has got, so the lanes stay still from frame to frame.
fn lay_out_lanes(area: Area, drawing: Drawing, total: Duration) -> List<Lane> {
  widest_name = drawing.objects.map(object => font.width(object.name)).max() else return []
  name_width = min(widest_name, max_name_width)
  status_width = font.width(widest_status(drawing, total))
  status_x = area.x + area.width - status_width
  track_x = area.x + name_width + spacing
  track_width = status_x - spacing - track_x
  swatch_x = area.x - swatch_size - 6
  List.filled_by(drawing.objects.size, object => {
    y = area.y + object * lane_height
    Lane {
      swatch: Area { x: swatch_x, y: y + 2, width: swatch_size, height: swatch_size },
      name: Area { x: area.x, y, width: name_width, height: font.height },
      track: Track { area: Area { x: track_x, y: y + 2, width: track_width, height: 10 }, total },
      status: Area { x: status_x, y, width: status_width, height: font.height },
    }
  })
}

fn status(fate: Fate, hours: Hours?) -> Text {
  (word, latest) = match fate {
    :hidden => return "hidden"
    :showing(appeared) if is_open_at(hours, appeared.time) => ("seen", appeared)
    :showing(appeared) => ("bare", appeared)  // Nobody was there to see it.
    :free(_, released) => ("free", released)
    :taken(_, _, picked_up) => ("taken", picked_up)
  }

  "{word} {timeline.caption(hours, latest.time).pad_start(8)}"
}

// No status is wider than that of a find that gets as far as it can, as late as it can.
fn widest_status(drawing: Drawing, total: Duration) -> Text {
  late = Milestone {
    time: if drawing.hours is none { longest_elapsed } else { total },
    melted_ice: 0,
  }

  status(if drawing.collects { :taken(late, late, late) } else { :free(late, late) }, drawing.hours)
}

fn Track.x_at(self, time: Duration) -> Int {
  if @total == 0s { return @area.x }  // Then everything happens at the start.
  @area.x + @area.width * time.ms() / @total.ms()
}

fn Track.between(self, from: Duration, to: Duration) -> Area {
  Area { ..@area, x: @x_at(from), width: @x_at(to) - @x_at(from) }
}

// The last moment that `x_at` puts in this column.
fn Track.time_at(self, x: Int) -> Duration {
  if @total == 0s { return 0s }
  Duration.from_ms(((x + 1 - @area.x) * @total.ms() - 1) / @area.width)
}

fn draw_lane(edit canvas: Canvas, lane: Lane, drawing: Drawing, exhibit: Exhibit, object: Size) {
  fate = exhibit.fates[object]
  paint = scene.object_color(drawing, object)
  text_color = if fate is :hidden { dim_color } else { white }
  if fate is not :hidden { canvas.fill(lane.swatch, paint) }
  font.draw(edit canvas, drawing.objects[object].name, lane.name, text_color)
  font.draw(edit canvas, status(fate, drawing.hours), lane.status, text_color)
  draw_closed(edit canvas, lane.track, drawing.hours, exhibit.block.step_length())
  draw_track(edit canvas, lane.track, fate, exhibit.block.elapsed, paint)
}

// A moment is open or closed as the start of its step is, so the band agrees with the timeline.
fn draw_closed(edit canvas: Canvas, track: Track, hours: Hours?, step_length: Duration) {
  top = track.area.y - (lane_height - track.area.height) / 2
  for x in track.area.x..track.area.x + track.area.width {
    steps = track.time_at(x).ms() / step_length.ms()
    if not is_open_at(hours, step_length * steps) {
      canvas.fill(Area { x, y: top, width: 1, height: lane_height }, closed_color)
    }
  }
}

fn draw_track(edit canvas: Canvas, track: Track, fate: Fate, now: Duration, paint: Rgb) {
  appeared = fate.appearance()?.time else now
  released = fate.release()?.time else now
  canvas.fill(track.area, track_color)
  canvas.fill(track.between(0s, appeared), hidden_color)
  canvas.fill(track.between(appeared, released), paint)
  if fate.release() is not none {
    mark = Area { x: track.x_at(released) - 1, y: track.area.y - 3, width: 3, height: 16 }
    canvas.fill(mark, white)
  }
}
