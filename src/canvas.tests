import shading { srgb, white }

fn blank(width: Size, height: Size) -> Canvas { Canvas.shaded(width, height, _ => [0, 0, 0]) }

// Shows white as #, black as a dot, and anything between as +.
fn sketch(canvas: Canvas) -> List<Text> {
  List.filled_by(canvas.height, row => {
    var line = ""
    for column in 0..canvas.width {
      line.push(match canvas.pixel(column, row)[0] {
        0 => '.'
        255 => '#'
        else => '+'
      })
    }

    line
  })
}

test "a color survives being stored" (pixel: Pixel) { expect to_pixel(to_color(pixel)) == pixel }

test "a PPM file has its header, and then red, green and blue for each pixel, row by row" {
  canvas = Canvas.shaded(1, 2, at => to_pixel(srgb(if at.y < 1 { 0x414243 } else { 0x646566 })))
  expect canvas.to_ppm() == "P6\n1 2\n255\nABCdef".bytes
}

test "a stroke is solid in the middle and soft at its round ends" {
  var canvas = blank(7, 5)
  canvas.stroke(vec2(2.5, 2.5), vec2(4.5, 2.5), 1.5, white)
  expect sketch(canvas) == [".......", ".+###+.", ".#####.", ".+###+.", "......."]
}

test "a disc that hangs off the canvas is cut, and doesn't wrap around" {
  var canvas = blank(4, 3)
  canvas.disc(vec2(3.5, 0.5), 1.5, white)
  canvas.disc(vec2(-1e9, 1e9), 1.5, white)
  expect sketch(canvas) == ["..##", "..+#", "...."]
}

test "an arrow's head is at its tip" {
  var canvas = blank(20, 7)
  canvas.arrow(vec2(1.5, 3.5), vec2(18.5, 3.5), 0.5, 5, white)
  expect sketch(canvas)[3] == ".##################."
  for row in [1, 5] {
    expect sketch(canvas)[row].starts_with(".............")
    expect canvas.pixel(14, row)[0] > 0
  }
}

test "an arrow's head is no longer than the arrow" {
  var canvas = blank(20, 7)
  canvas.arrow(vec2(16.5, 3.5), vec2(18.5, 3.5), 0.5, 12, white)
  for line in sketch(canvas) { expect line.starts_with("...............") }
}

test "a dashed line has a dash at each end, however short it is" {
  var canvas = blank(21, 2)
  canvas.dashes(vec2(0.5, 0.5), vec2(20.5, 0.5), 0.5, 4, white)
  canvas.dashes(vec2(0.5, 1.5), vec2(6.5, 1.5), 0.5, 40, white)
  expect sketch(canvas) == ["#####...#####...#####", "###.###.............."]
}
