// A picture in memory. Its colors are sRGB values, mixed as they are, as a paint program does.
import shading { Rgb, rgb }

pub fn color(hex: u32) -> Rgb {
  rgb(F32(hex >> 16 & 255), F32(hex >> 8 & 255), F32(hex & 255)) / 255.0
}

pub data Area { x: Int, y: Int, width: Int, height: Int }

pub type Canvas { pub readonly width: Size, pub readonly height: Size, pixels: List<Rgb> }
  where width > 0 and pixels.size == width * height

pub fn Canvas.new(width: Size, height: Size, background: Rgb) -> Canvas {
  Canvas { width, height, pixels: List.filled(width * height, background) }
}

// What falls outside the canvas is cut off, here and in `shade`.
pub fn Canvas.fill(edit self, area: Area, paint: Rgb, opacity: F32 = 1.0) {
  for y in max(area.y, 0)..min(area.y + area.height, @height) {
    for x in max(area.x, 0)..min(area.x + area.width, @width) {
      @pixels[y * @width + x] = @pixels[y * @width + x].mix(paint, opacity)
    }
  }
}

// Gives each pixel of the area the color that `paint` returns for its x and y.
pub fn Canvas.shade(edit self, area: Area, paint: pure fn(Int, Int) -> Rgb) {
  width = @width
  @pixels.parallel_chunks(width, (start, edit row) => {
    y = start / width
    if area.y <= y < area.y + area.height {
      for x in max(area.x, 0)..min(area.x + area.width, width) { row[x] = paint(x, y) }
    }
  })
}

pub fn Canvas.to_ppm(self) -> List<u8> {
  var bytes = copy "P6\n{@width} {@height}\n255\n".bytes
  for pixel in @pixels {
    bytes.extend([to_byte(pixel.r), to_byte(pixel.g), to_byte(pixel.b)])
  }

  bytes
}

fn to_byte(level: F32) -> u8 { u8((level * 255.0 + 0.5).to_int_clamped(0, 255)) }

test "a PPM has a header, and then each pixel's red, green and blue, row by row" {
  var canvas = Canvas.new(2, 2, color(0x010203))
  canvas.fill(Area { x: 1, y: -5, width: 9, height: 6 }, color(0xff8000))
  canvas.shade(Area { x: -1, y: 1, width: 2, height: 9 }, (x, y) => rgb(F32(x), F32(y) * 2.0, -1.0))
  expect canvas.to_ppm() == concat(["P6\n2 2\n255\n", [1, 2, 3, 255, 128, 0, 0, 255, 0, 1, 2, 3]])
}
