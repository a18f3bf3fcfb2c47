// Reads a saved frame as a visitor would. It finds each part by looking for it, and takes nothing
// from the code that lays frames out or paints them, apart from the shapes of the letters.
import shading
import ./canvas { Area, Canvas }
import ./drawing { WarmSides }
import ./font

// Colors are written as 0xrrggbb.
const white = 0xffffff
const dim_ink = 0x8293ad
const panel = 0x0a1020
const steel = 0x8d9bb0
const dry_basin = 0x111c33
const lit_heater = 0xff8a3d
pub const dark_heater = 0x4a3530
const closed_band = 0x463a78

pub type Picture { pub readonly width: Int, pub readonly height: Int, bytes: List<u8> }

pub fn Picture.new(ppm: [u8]) -> Picture {
  [_, sizes, _] = ppm.split('\n').list().first_items(3) else panic("a PPM has a header")
  [some(width), some(height)] = sizes.words().map(word => word.to_int()) else panic("two sizes")
  Picture { width, height, bytes: copy ppm.last_items(3 * width * height) }
}

pub fn Picture.color_at(self, x: Int, y: Int) -> Int {
  at = 3 * (y * @width + x)
  Int(@bytes[at]) * 0x10000 + Int(@bytes[at + 1]) * 0x100 + Int(@bytes[at + 2])
}

pub fn Picture.rgb_at(self, x: Int, y: Int) -> (Int, Int, Int) {
  color = @color_at(x, y)
  (color >> 16, color >> 8 & 255, color & 255)
}

fn Picture.has_ink(self, x: Int, y: Int) -> Bool {
  color = @color_at(x, y)
  color == white or color == dim_ink
}

// The dots of the letter whose top left corner is here, as a bit for each.
fn Picture.dots_at(self, x: Int, y: Int) -> Int {
  var dots = 0
  for row in 0..7 {
    for column in 0..5 {
      dots = dots * 2 + if @has_ink(x + 2 * column, y + 2 * row) { 1 } else { 0 }
    }
  }

  dots
}

// Every printable ASCII sign, and three more. The question mark is last, so that any sign that's
// drawn like it is read as one.
pub const signs = "!\"#$%&'()*+,-./:;<=>@[\\]^_`\{|}~£€°?"

fn learn_letters() -> Map<Int, Char> {
  Map.of("abcdefghijklmnopqrstuvwxyz0123456789{signs}".char_list(), letter => {
    area = Area { x: 0, y: 0, width: font.advance, height: font.height }
    var canvas = Canvas(area.width, area.height, shading.black)
    font.draw(edit canvas, "{letter}", area, shading.white)
    (Picture(canvas.to_ppm()).dots_at(0, 0), letter)
  })
}

// The words of the line whose top is at `y`, in small letters with one space between them.
fn Picture.words_at(self, y: Int) -> Text {
  letters = learn_letters()
  var text = "", x = 0
  while x + font.advance <= @width {
    // A lane's white mark is like a |, but taller.
    if letters.get(@dots_at(x, y)) is some(letter) and not @has_ink(x + 4, y - 1) {
      text.push_char(letter)
      x += font.advance
    } else {
      text.add(" ")
      x += 1
    }
  }

  text.words().list().join(" ")
}

// The top of each line of text. They all start at the left margin, with a letter that reaches the
// top.
fn Picture.line_tops(self) -> List<Int> {
  var tops = List<Int>()
  for y in 0..@height {
    if tops.last() is some(top) and y < top + font.height { continue }
    if List.filled_by(10, x => 24 + x).any(x => @has_ink(x, y)) { tops.push(y) }
  }

  tops
}

// The heading, and then the name and status in each lane.
pub fn Picture.captions(self) -> List<Text> { @line_tops().map(y => @words_at(y)) }

// Whether each lane's name and status have any white in them, and not just dim ink.
pub fn Picture.lit_lanes(self) -> List<Bool> {
  @line_tops()[1..].map(top => {
    // A name's first letter, and the status, which is right of the track.
    columns = List.filled_by(10, x => 24 + x) + List.filled_by(180, x => @width - 204 + x)
    columns.any(x => @color_at(x, top) == white)
  })
}

// All the colors in each lane, across the whole frame.
pub fn Picture.lane_colors(self) -> List<Set<Int>> {
  @line_tops()[1..].map(top => Set.of(List.filled_by(@width, x => @color_at(x, top + 6))))
}

// For each lane, whether each pixel along its track has the band for closed just above it.
pub fn Picture.closed_stretches(self) -> List<List<Bool>> {
  tops = @line_tops()[1..]
  tracks = @tracks()
  List.filled_by(tops.size, lane => {
    row = List.filled_by(@width, x => @color_at(x, tops[lane] + 6))
    track = tracks[lane]
    left = List
        .filled_by(@width - track.size, x => x)
        .find_where(x => row[x..x + track.size] == track)
      else panic("the track is in its row")
    List.filled_by(track.size, x => @color_at(left + x, tops[lane] - 3) == closed_band)
  })
}

// The colors along each lane's track, from left to right. A track is the longest stretch of its row
// that isn't bare panel.
pub fn Picture.tracks(self) -> List<List<Int>> {
  @line_tops()[1..].map(top => {
    row = List.filled_by(@width, x => @color_at(x, top + 6))
    stretches = row.split_where(color => color == panel)
    copy (stretches.max_by(stretch => stretch.size) else panic("a row isn't empty"))
  })
}

// The inside of the tray and the basin below it. The grid stands on its top, and is as wide.
fn Picture.stand(self) -> Area {
  rows = List.filled_by(@height, y => List.filled_by(@width, x => @color_at(x, y)))
  top = rows.find_where(row => row.has(steel)) else panic("there's no tray")
  bottom = rows.find_last_where(row => row.has(steel)) else panic("there's no tray")
  left = rows[bottom].find(steel) else panic("that row has steel")
  width = rows[bottom].count(color => color == steel)
  Area { x: left + 3, y: top, width: width - 6, height: bottom - top - 2 }
}

// How deep the water is at the basin's left wall, in pixels.
pub fn Picture.water_depth(self) -> Int {
  stand = @stand()
  bottom = stand.y + stand.height - 1
  List.filled_by(44, up => @color_at(stand.x, bottom - up)).count(color => color != dry_basin)
}

// The red, green and blue at the middle of each cell, row by row.
pub fn Picture.cell_colors(self, rows: Int, scale: Int) -> List<(Int, Int, Int)> {
  stand = @stand()
  var colors = List<(Int, Int, Int)>()
  for y in stand.y - rows * scale..stand.y by scale {
    for x in stand.x..stand.x + stand.width by scale {
      colors.push(@rgb_at(x + scale / 2, y + scale / 2))
    }
  }

  colors
}

pub type Sight = air | ice | something_else

// Air is dark and ice is blue, so this can't be used on a dark or a blue object.
pub fn Picture.sights(self, rows: Int, scale: Int) -> List<Sight> {
  @cell_colors(rows, scale).map(((red, green, blue)) => {
    if max(red, max(green, blue)) < 130 { return Sight.air }
    if red < green < blue { :ice } else { :something_else }
  })
}

// The rows and columns that have a heater of this color at their end.
pub fn Picture.heaters(self, rows: Int, scale: Int, heater: Int = lit_heater) -> WarmSides {
  stand = @stand()
  top = stand.y - rows * scale
  var found = WarmSides {}
  for row in 0..rows {
    y = top + row * scale + scale / 2
    if @color_at(0, y) == heater { found.left.add(row) }
    if @color_at(@width - 1, y) == heater { found.right.add(row) }
  }

  for column in 0..stand.width / scale {
    x = stand.x + column * scale + scale / 2
    if @color_at(x, top - 24) == heater { found.top.add(column) }
    if @color_at(x, stand.y) == heater { found.tray.add(column) }
  }

  found
}
