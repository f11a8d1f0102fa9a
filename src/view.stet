// Maps places on the pitch to places in the picture, so that the attack goes from left to right.
import shading { Vec2 }
import extra/space { Mat3 }
import ./attack { Direction }
import ./pitch { Pitch, Vector }

// The pixels along a picture's longer side.
pub type PictureSize = Int where 100 <= it <= 10_000, "has to be from 100 to 10000 pixels"

// The part of the picture's longer side that's left as a margin on each side of the pitch.
pub const margin_share = 0.05

pub type View {
  pub readonly width: Size,
  pub readonly height: Size,
  pitch_to_picture: Mat3<F64>,
  picture_to_pitch: Mat3<F64>,
}

// Whether a transform only scales and shifts each axis. For an attack to the right it reverses y,
// and for one to the left it reverses x. The limits keep rounding errors small.
spec fn is_turned_for(
  transform: Mat3<F64>,
  attack: Direction,
  least_scale: F64,
  most_shift: F64,
) -> Bool {
  Mat3 { x, y, z } = transform
  (along, across) = if attack == :right { (x.x, -y.y) } else { (-x.x, y.y) }
  x.y == 0.0
    and x.z == 0.0
    and y.x == 0.0
    and y.z == 0.0
    and (z.z - 1.0).abs() <= 1e-12
    and least_scale <= along <= 1e4
    and least_scale <= across <= 1e4
    and z.x.abs() <= most_shift
    and z.y.abs() <= most_shift
}

spec fn is_to_picture(transform: Mat3<F64>, attack: Direction) -> Bool {
  is_turned_for(transform, attack, least_scale: 0.08, most_shift: 5000.0) and transform.z.z == 1.0
}

spec fn is_to_pitch(transform: Mat3<F64>, attack: Direction) -> Bool {
  is_turned_for(transform, attack, least_scale: 9e-5, most_shift: 1e5)
}

// Whether the view shows this attack going from left to right. The two lemmas at the end of the
// file say what that means for a picture.
pub spec fn View.is_facing(self, attack: Direction) -> Bool {
  is_to_picture(@pitch_to_picture, attack) and is_to_pitch(@picture_to_pitch, attack)
}

pub fn View.new(pitch: Pitch, size: PictureSize, attack: Direction) -> View {
  claim result.is_facing(attack)

  longer = max(pitch.length, pitch.width)
  scale = F64(size) * (1.0 - 2.0 * margin_share) / longer
  width: Size = size - whole_pixels((longer - pitch.length) * scale)
  height: Size = size - whole_pixels((longer - pitch.width) * scale)

  // This is a half turn and not a mirror image, so a left winger stays on the attack's left.
  turn = match attack {
    :right => Vector { x: 1.0, y: 0.0 }
    :left => Vector { x: -1.0, y: 0.0 }
  }

  // The pitch's y goes up, and the picture's goes down.
  center = Vector { x: F64(width), y: F64(height) } / 2.0
  pitch_to_picture = Mat3.affine_2d(Vector { x: scale, y: -scale }, turn, center)
  prove 0.08 <= scale <= 9001.0
  prove width <= size and height <= size
  picture_to_pitch = inverse_of(pitch_to_picture, proof_only(attack))
  View { width, height, pitch_to_picture, picture_to_pitch }
}

fn inverse_of(transform: Mat3<F64>, attack: ProofOnly<Direction>) -> Mat3<F64> {
  proved require is_to_picture(transform, attack)
  claim is_to_pitch(result, attack)

  inverse = transform.inverse() else panic("the scale is never near zero")
  prove inverse.x.z == 0.0 and inverse.y.z == 0.0 by { cases attack }
  prove inverse.x.y == 0.0 and inverse.y.x == 0.0 by { cases attack }
  prove (inverse.z.z - 1.0).abs() <= 1e-12 by { cases attack }
  prove (inverse.x.x * transform.x.x - 1.0).abs() <= 1e-12 by { cases attack }
  prove (inverse.y.y * transform.y.y - 1.0).abs() <= 1e-12 by { cases attack }
  prove (inverse.z.x * transform.x.x + transform.z.x).abs() <= 1e-9 by { cases attack }
  prove (inverse.z.y * transform.y.y + transform.z.y).abs() <= 1e-9 by { cases attack }
  inverse
}

fn whole_pixels(length: F64) -> Int {
  length.floor().to_int() else panic("it's shorter than the picture")
}

pub fn View.to_picture(self, place: Vector) -> Vec2 { apply(@pitch_to_picture, place).to_f32() }

pub fn View.to_pitch(self, pixel: Vec2) -> Vector { apply(@picture_to_pitch, pixel.to_f64()) }

fn apply(transform: Mat3<F64>, point: Vector) -> Vector {
  transform.project(point) else panic("an affine transform sends no point to infinity")
}

// A place as the attacking team sees it: x is toward the goal under attack, and y is to their left.
spec fn as_attacked(place: Vector, attack: Direction) -> Vector {
  if attack == :right { place } else { Vector { x: -place.x, y: -place.y } }
}

// Of two places on a pitch, the one that's a centimeter nearer the goal under attack is drawn to
// the right of the other, and the one that's a centimeter farther to the attack's left is above it.
pub proof fn drawing_follows_the_attack(
  view: View,
  attack: Direction,
  pitch: Pitch,
  first: Vector,
  second: Vector,
) {
  require view.is_facing(attack), pitch.contains(first), pitch.contains(second)

  spec step = as_attacked(second, attack) - as_attacked(first, attack)
  claim if step.x >= 0.01 { view.to_picture(second).x > view.to_picture(first).x }
  claim if step.y >= 0.01 { view.to_picture(second).y < view.to_picture(first).y }
}

// Of two pixels, the one to the right takes its color from nearer the goal under attack, and the
// one above from farther to the attack's left.
pub proof fn shading_follows_the_attack(view: View, attack: Direction, first: Vec2, second: Vec2) {
  require view.is_facing(attack)
  require 0 <= first.x <= 10_000, 0 <= first.y <= 10_000
  require 0 <= second.x <= 10_000, 0 <= second.y <= 10_000

  spec first_place = as_attacked(view.to_pitch(first), attack)
  spec second_place = as_attacked(view.to_pitch(second), attack)
  claim if second.x - first.x >= 1 { second_place.x > first_place.x }
  claim if first.y - second.y >= 1 { second_place.y > first_place.y }
}
