// A grid of pixels to draw on. Places are in pixels from the top left corner, with y going down.
import shading { Rgb, Rgba, Vec2, saturate, vec2 }

// A pixel's red, green and blue, as sRGB bytes.
pub type Pixel = [u8; 3]

pub type Canvas { pub readonly width: Size, pub readonly height: Size, pixels: List<Pixel> }

pub fn to_pixel(color: Rgb) -> Pixel {
  [red, green, blue, _] = color.opaque().to_packed().le_bytes()
  [red, green, blue]
}

// Mixes sRGB values and not light, since half of each light looks much more like the brighter
// color.
pub fn even_mix(first: Rgb, second: Rgb, share_of_second: F32) -> Pixel {
  mixed = first.to_srgb().mix(second.to_srgb(), share_of_second)
  [red, green, blue, _] = mixed.opaque().to_bytes().le_bytes()
  [red, green, blue]
}

fn to_color(pixel: Pixel) -> Rgb {
  Rgba.from_packed(u32(pixel[0]) | u32(pixel[1]) << 8 | u32(pixel[2]) << 16).rgb()
}

fn center_of(column: Int, row: Int) -> Vec2 { vec2(F32(column) + 0.5, F32(row) + 0.5) }

// Makes a canvas by asking for the color at the center of each pixel.
pub fn Canvas.shaded(width: Size, height: Size, shade: pure fn(Vec2) -> Pixel) -> Canvas {
  require width > 0

  var pixels = List<Pixel>.filled(width * height, [0, 0, 0])
  pixels.parallel_chunks(width, (start, edit line) => {
    row = start / width
    for column in 0..line.size { line[column] = shade(center_of(column, row)) }
  })

  Canvas { width, height, pixels }
}

pub fn Canvas.pixel(self, column: Int, row: Int) -> Pixel {
  require 0 <= column < @width, 0 <= row < @height

  @pixels[row * @width + column]
}

// Paints all that's within `radius` of a line, with a smooth edge. It may run off the canvas.
pub fn Canvas.stroke(edit self, start: Vec2, end: Vec2, radius: F32, color: Rgb) {
  reach = vec2(radius, radius) + 1
  low = start.min(end) - reach
  high = start.max(end) + reach
  for row in low.y.to_int_clamped(0, @height)..high.y.ceil().to_int_clamped(0, @height) {
    for column in low.x.to_int_clamped(0, @width)..high.x.ceil().to_int_clamped(0, @width) {
      coverage = saturate(radius + 0.5 - distance_to_line(center_of(column, row), start, end))
      if coverage == 0 { continue }
      edit pixel = @pixels[row * @width + column]
      pixel = to_pixel(to_color(pixel).mix(color, coverage))
    }
  }
}

pub fn Canvas.disc(edit self, center: Vec2, radius: F32, color: Rgb) {
  @stroke(center, center, radius, color)
}

// Dashes and gaps are all as long as each other, and about `dash` long. There's a dash at each end.
pub fn Canvas.dashes(edit self, start: Vec2, end: Vec2, radius: F32, dash: F32, color: Rgb) {
  gaps = ((end - start).length() / (2 * dash)).to_int_clamped(1)
  step = (end - start) / F32(2 * gaps + 1)
  for at in 0..=gaps {
    @stroke(start + step * F32(2 * at), start + step * F32(2 * at + 1), radius, color)
  }
}

// An X, whose ends are `reach` from its center along each axis.
pub fn Canvas.cross(edit self, center: Vec2, reach: F32, radius: F32, color: Rgb) {
  for arm in [vec2(reach, reach), vec2(reach, -reach)] {
    @stroke(center - arm, center + arm, radius, color)
  }
}

// The head's two barbs are `head` long, or as long as the arrow if that's shorter.
pub fn Canvas.arrow(edit self, tail: Vec2, tip: Vec2, radius: F32, head: F32, color: Rgb) {
  back = (tail - tip).normalize_or_zero() * min(head, (tail - tip).length())
  @stroke(tail, tip, radius, color)
  @stroke(tip, tip + back.rotate(shading.direction(0.5)), radius, color)
  @stroke(tip, tip + back.rotate(shading.direction(-0.5)), radius, color)
}

fn distance_to_line(point: Vec2, start: Vec2, end: Vec2) -> F32 {
  span = end - start
  along = if span.length_squared() > 0 {
    saturate((point - start).dot(span) / span.length_squared())
  } else {
    0
  }

  (point - start - span * along).length()
}

pub fn Canvas.to_ppm(self) -> List<u8> {
  var file = concat(["P6\n{@width} {@height}\n255\n"])
  file.reserve(3 * @pixels.size)
  for pixel in @pixels { file.extend(pixel) }
  file
}
