// Where things are in the picture, whose x is 0 down the middle and whose y is 0 at the top.
import math { pi, tau }

pub data Point { x: F64, y: F64 }

// The speaker sits this far to the right of the table's far end, and the listener as far left.
// That way round, several letters in the air can be read in their order.
const pair_angle = 0.49

// A chair's angle clockwise from the table's far end. The view swings round with the whisper, and
// `camera` is the speaker's chair. Those who aren't whispering share the rest of the table evenly.
pub fn chair_angle(chair: Int, chairs: Int, camera: F64) -> F64 {
  count = F64(chairs)
  ahead = F64(chair) - camera
  offset = ahead - (ahead / count).floor() * count
  if offset <= 1.0 { return (1.0 - 2.0 * offset) * pair_angle }
  -pair_angle - (tau - 2.0 * pair_angle) * (offset - 1.0) / (count - 1.0)
}

pub fn head_at(angle: F64) -> Point {
  Point { x: 430.0 * angle.sin(), y: 372.0 - 150.0 * angle.cos() }
}

pub fn plate_at(angle: F64) -> Point {
  Point { x: 335.0 * angle.sin(), y: 446.0 - 66.0 * angle.cos() }
}

// How far someone has turned their back on us, from 0 to 1.
pub fn turned_away(angle: F64) -> F64 { ((-angle.cos() - 0.45) * 12.0).clamp(0.0, 1.0) }

const mouth = Point { x: 160.0, y: 272.0 }
const ear = Point { x: -134.0, y: 252.0 }
const arc_height = 62.0

// Where a letter is once it has flown this share of the way from the mouth to the ear.
pub fn along_flight(share: F64) -> Point {
  Point {
    x: mouth.x + (ear.x - mouth.x) * share,
    y: mouth.y + (ear.y - mouth.y) * share - arc_height * (share * pi).sin(),
  }
}
