import shading { vec2 }

const field = Pitch { length: 90.0, width: 60.0 }

test "the pitch is centered inside an even margin, with its y going up" {
  view = View.new(field, 1000, :right)
  expect (view.width, view.height) == (1000, 700)
  expect view.to_picture(Vector { x: -45.0, y: 30.0 }) == vec2(50, 50)
  expect view.to_picture(Vector { x: 45.0, y: -30.0 }) == vec2(950, 650)
}

test "an attack to the left is turned, so that its left wing is still at the top" {
  expect View.new(field, 1000, :left).to_picture(Vector { x: -45.0, y: -30.0 }) == vec2(950, 50)
}

test "the goal under attack is always on the right" (
  pitch: Pitch,
  size: PictureSize,
  attack: Direction,
) {
  view = View.new(pitch, size, attack)
  half_length = pitch.length / 2.0
  goal = Vector { x: if attack == :right { half_length } else { -half_length }, y: 0.0 }
  expect view.to_picture(goal * -1.0).x < view.to_picture(goal).x
}

test "every corner is in the picture, and maps back to where it was" (
  pitch: Pitch,
  size: PictureSize,
  attack: Direction,
) {
  view = View.new(pitch, size, attack)
  expect max(view.width, view.height) == size

  corner = Vector { x: pitch.length * each(-0.5, 0.5), y: pitch.width * each(-0.5, 0.5) }
  pixel = view.to_picture(corner)
  expect 0 < pixel.x < F32(view.width) and 0 < pixel.y < F32(view.height)
  expect (view.to_pitch(pixel) - corner).length() < 0.001
}
