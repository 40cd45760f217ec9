// An invisible button lies over each place in the ring. The buttons stay where they are while the
// oxen move, so the keyboard always goes round them clockwise.
import page
import extra/sortable/dragging
import ./focus
import ./game
import ./geometry { Point, scene_size }
import ./hand
import ./herd { Place, ring_size }
import ./shown

fn percent(coordinate: F64) -> F64 { 50.0 + 100.0 * coordinate / scene_size }

fn in_scene(pointer: dragging.Point) -> Point? {
  box = try page.rect("#places")
  scale = scene_size / box.width
  Point {
    x: (pointer.x - box.x) * scale - scene_size / 2.0,
    y: (pointer.y - box.y) * scale - scene_size / 2.0,
  }
}

// The arrows go to a neighbor, and a letter goes to the next ox that wears it.
fn place_for_key(key: Str, from: Place) -> Place? {
  if key is "ArrowRight" | "ArrowDown" { return (from + 1) % ring_size }
  if key is "ArrowLeft" | "ArrowUp" { return (from + ring_size - 1) % ring_size }
  for step in 1..=ring_size {
    place = (from + step) % ring_size
    if key.upper_ascii() == shown.letter_at(place) { return place }
  }

  none
}

fn move_focus(event: KeyEvent, from: Place) {
  if event.ctrl or event.meta or event.alt { return }
  place = place_for_key(event.key, from) else return
  event.prevent_default()
  focus.move_to(:ox(place))
}

fn label_of(place: Place) -> Text {
  label = "{shown.letter_at(place)}, {shown.standing.oxen[place].title}"
  if shown.is_marked(place) { "{label}, moved" } else { label }
}

pub view Places() {
  live drag = dragging.drag<Place>(
    on.lift: lift(value),
    on.follow: follow(),
    on.drop: drop(),
    on.cancel: hand.put_back(),
  )

  // The movement that lifts an ox isn't also sent to on.follow, and a quick flick has no other.
  fn lift(place: Place) {
    game.lift(place)
    follow()
  }

  fn follow() {
    if in_scene(@drag.pointer) is some(point) { hand.carry_to(point) }
  }

  // A scroll or a resize moves the ring under a pointer that's still.
  task follow_ring {
    run while @drag.is_lifted

    await page.watch_rect("#places", _ => follow())
  }

  // The ring may have moved since the last frame.
  fn drop() {
    follow()
    game.drop()
  }

  <div id="places" role="group" aria-label="The ring, clockwise from the top">
    for place in 0..ring_size {
      at = geometry.place_point(place)
      <button
        id={focus.id(:ox(place))}
        class="plain"
        class.target={hand.drop_place == place}
        aria-label={label_of(place)}
        aria-pressed={hand.picked == place}
        disabled={shown.is_locked}
        style.left="{percent(at.x)}%"
        style.top="{percent(at.y)}%"
        on.click={game.choose(place)}
        on.pointerdown={@drag.begin(place, event.handle, on_handle: true)}
        on.keydown={move_focus(event, place)}
      ></button>
    }
  </div>
}
