// Where things stand in the picture, whose origin is the middle of the ring.
import math { tau }
import ./herd { Place, resting_size, ring_size }
import ./wall { Join, Reading }

pub const scene_size = 840.0
pub const ring_radius = 218.0
pub const wolf_radius = 378.0

pub data Point { x: F64, y: F64 }

// The angle is in places, so 0 is the top, and 0.5 is the first join.
pub fn around(places: F64, radius: F64) -> Point {
  angle = tau * places / F64(ring_size)
  Point { x: radius * angle.sin(), y: -radius * angle.cos() }
}

pub fn place_point(place: Place) -> Point { around(F64(place), ring_radius) }

// The place where an ox that's dropped here would land.
pub fn place_near(point: Point) -> Place? {
  distance = (point.x * point.x + point.y * point.y).sqrt()
  if (distance - ring_radius).abs() > 62.0 { return none }
  places = try (point.x.atan2(-point.y) / tau * F64(ring_size)).round().to_int()
  places.floor_mod(ring_size)
}

pub fn join_point(join: Join, radius: F64) -> Point { around(F64(join) + 0.5, radius) }

// How far the item at this index is from the middle of a row of `count`.
fn off_center(index: Int, count: Int) -> F64 { F64(index) - F64(count - 1) / 2.0 }

// The resting oxen lie in a curved row below the calves, with the next to step out on the left.
pub fn resting_point(turn: Int) -> Point {
  offset = off_center(turn, resting_size)
  Point { x: offset * 49.0, y: 62.0 - offset * offset * 6.0 }
}

pub fn calf_point(calf: Int, count: Int) -> Point {
  Point { x: off_center(calf, count) * 44.0, y: if calf % 2 == 0 { -48.0 } else { -72.0 } }
}

pub fn wolf_point(join: Join, wolf: Int, count: Int) -> Point {
  around(F64(join) + 0.5 + off_center(wolf, count) * 0.22, wolf_radius)
}

// An SVG path along a circle, which runs counterclockwise if `to` is less than `from`.
pub fn arc(from: F64, to: F64, radius: F64) -> Text {
  (start, end) = (around(from, radius), around(to, radius))
  is_large = if (to - from).abs() > F64(ring_size) / 2.0 { 1 } else { 0 }
  is_clockwise = if to > from { 1 } else { 0 }
  "M{start.pair()} A{radius} {radius} 0 {is_large} {is_clockwise} {end.pair()}"
}

pub fn Point.pair(self) -> Text { "{@x.to_fixed(1)} {@y.to_fixed(1)}" }

// A word is drawn as a ribbon outside the ring, and lane 0 is the nearest.
pub data Ribbon { key reading: Reading, lane: Int }

fn share_a_join(a: Reading, b: Reading) -> Bool {
  any join in 0..ring_size { a.crosses(join) and b.crosses(join) }
}

// Longer words go nearer the ring, so that the ribbons stack up like a wall.
pub fn ribbons(readings: [Reading]) -> List<Ribbon> {
  claim is_permutation(result.map(ribbon => ribbon.reading), readings)

  // No ribbon hides another.
  claim every later in 0..result.size {
    every at in 0..later {
      result[at].lane != result[later].lane or every join in 0..ring_size {
        not (result[at].reading.crosses(join) and result[later].reading.crosses(join))
      }
    }
  }

  var laid = List<Ribbon>()
  for reading in readings.sorted_by(it => -it.word.size) {
    var lane = 0
    while laid.any(other => other.lane == lane and share_a_join(other.reading, reading)) {
      lane += 1
    }

    laid.push(Ribbon { reading, lane })
  }

  laid
}
