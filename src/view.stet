// Maps places on the pitch to places in the picture, so that the attack goes from left to right.
import shading { Vec2 }
import extra/space { Mat3 }
import ./attack { Direction }
import ./pitch { Pitch, Vector }

// The pixels along a picture's longer side.
pub type PictureSize = Int where 100 <= it <= 10_000, "has to be from 100 to 10000 pixels"

// The part of the picture's longer side that's left as a margin on each side of the pitch.
pub const margin_share = 0.05

pub type View {
  pub readonly width: Size,
  pub readonly height: Size,
  pitch_to_picture: Mat3<F64>,
  picture_to_pitch: Mat3<F64>,
}

pub fn View.new(pitch: Pitch, size: PictureSize, attack: Direction) -> View {
  longer = max(pitch.length, pitch.width)
  scale = F64(size) * (1.0 - 2.0 * margin_share) / longer
  width = size - whole_pixels((longer - pitch.length) * scale)
  height = size - whole_pixels((longer - pitch.width) * scale)

  // This is a half turn and not a mirror image, so a left winger stays on the attack's left.
  turn = match attack {
    :right => Vector { x: 1.0, y: 0.0 }
    :left => Vector { x: -1.0, y: 0.0 }
  }

  // The pitch's y goes up, and the picture's goes down.
  center = Vector { x: F64(width), y: F64(height) } / 2.0
  pitch_to_picture = Mat3.affine_2d(Vector { x: scale, y: -scale }, turn, center)
  picture_to_pitch = pitch_to_picture.inverse() else panic("the scale is never near zero")
  View { width, height, pitch_to_picture, picture_to_pitch }
}

fn whole_pixels(length: F64) -> Int {
  length.floor().to_int() else panic("it's shorter than the picture")
}

pub fn View.to_picture(self, place: Vector) -> Vec2 { apply(@pitch_to_picture, place).to_f32() }

pub fn View.to_pitch(self, pixel: Vec2) -> Vector { apply(@picture_to_pitch, pixel.to_f64()) }

fn apply(transform: Mat3<F64>, point: Vector) -> Vector {
  transform.project(point) else panic("an affine transform sends no point to infinity")
}
