// The ox that the player has picked, or is carrying, on the way to a swap.
import ./geometry { Point }
import ./herd { Place, Swap }

// The ox that was clicked, and is waiting for a partner to swap with.
pub var picked: Place? = none

// The ox that's being dragged. A click that slips a few pixels starts a drag too.
pub data Carry { from: Place, to: Point }
pub var carried: Carry? = none

pub live drop_place = if @carried is some(carry) { geometry.place_near(carry.to) } else { none }

pub fn pick(place: Place) { @picked = place }

pub fn lift(place: Place) {
  @carried = Carry { from: place, to: geometry.place_point(place) }
}

// The picked ox waits until this one leaves its place, since the press may yet be a click.
pub fn carry_to(point: Point) {
  from = @carried?.from else return
  @carried = Carry { from, to: point }
  if @drop_place != from { @picked = none }
}

// Returns the swap that the drag has asked for. An ox that's let go at its own place is left to the
// click that the browser sends next.
pub fn let_go() -> Swap? {
  first = try @carried?.from
  target = @drop_place
  @carried = none
  if target is some(second) and second != first { Swap { first, second } } else { none }
}

pub fn put_back() {
  @picked = none
  @carried = none
}
