import test_tabs { BrowserTab, css, open_blank_tab, open_tab, wait }
import ./testing/night_26 { opening_ring, tea_ring }
import ./testing/playing { swap }
import ./testing/reading { drawn_joins, drawn_ring, middle }

with test_tabs

test "two clicks swap two oxen, and the wolf stays though other joins are now weaker" {
  tab = open_tab("/")
  swap(tab, 9, 10)
  expect drawn_ring(tab) == tea_ring
  expect drawn_joins(tab) == "1 0 2 2 2 1 1 1/1 1 0 0 1"
  expect tab.attribute(css(".wolf.held"), "data-join") == "7"
}

test "clicking an ox again, or pressing Escape, puts it back" {
  tab = open_tab("/")
  tab.click("H, Hilda")
  expect tab.attribute("H, Hilda", "aria-pressed") == "true"
  if each(true, false) { tab.click("H, Hilda") } else { tab.press("escape") }
  swap(tab, 1, 2)
  swap(tab, 3, 4)
  expect drawn_ring(tab) == "HAEEGDITEPAS"
}

test "a third swap is refused until one is undone" {
  tab = open_tab("/")
  swap(tab, 0, 1)
  swap(tab, 2, 3)
  swap(tab, 4, 5)
  expect drawn_ring(tab) == "EHGAEDITEPAS"
  expect tab.is_visible("Both swaps are used. Undo one to try another.")
  tab.press("ctrl+z")
  swap(tab, 4, 5)
  expect drawn_ring(tab) == "EHAGDEITEPAS"
}

test "the keyboard reaches an ox by the arrows or by its letter" {
  tab = open_tab("/")
  tab.focus("H, Hilda")
  for key in ["left", "enter", "e", "e", "right", "enter"] { tab.press(key) }
  expect drawn_ring(tab) == "HEAGESITEPAD"
}

test "an ox that's dragged onto another swaps with it, and one dropped elsewhere goes back" {
  tab = open_tab("/")
  for target in [css("h1"), css("#place-3")] {
    expect drawn_ring(tab) == opening_ring
    tab.point_at("H, Hilda", 40, 40)
    tab.pointer_down()
    tab.point_at(css("#places"), 300, 300)
    tab.point_at(target, 40, 30)
    tab.pointer_up()
    expect tab.count(css("#places [aria-pressed=true]")) == 0
  }

  expect drawn_ring(tab) == "GEAHEDITEPAS"
}

test "Escape in the middle of a drag swaps nothing" {
  tab = open_tab("/")
  tab.point_at("H, Hilda", 40, 40)
  tab.pointer_down()
  tab.point_at("G, Gudrun", 40, 40)
  expect tab.count(css("#place-3.target")) == 1
  expect drawn_ring(tab) == opening_ring[1..] and tab.texts(css(".carried")) == ["H"]
  expect tab.bounding_box(css(".carried")).overlaps(tab.bounding_box("G, Gudrun"))
  tab.press("escape")
  tab.pointer_up()
  expect drawn_ring(tab) == opening_ring
}

test "a finger can tap or drag" {
  tab = open_blank_tab()
  tab.add_touch_screen()
  tab.visit("/")
  tab.tap("H, Hilda")
  tab.tap("G, Gudrun")
  tab.finger_down("P, Pipaluk", 40, 40)
  tab.finger_move("D, Dagny", 40, 40)
  tab.finger_up()
  expect drawn_ring(tab) == "GEAHEPITEDAS"
}

test "a second click still swaps if the mouse slips a little" {
  tab = open_tab("/")
  tab.click("P, Pipaluk")
  tab.point_at("A, Astrid", 40, 40)
  tab.pointer_down()
  tab.point_at("A, Astrid", 46, 40)
  tab.pointer_up()
  expect drawn_ring(tab) == tea_ring and tab.count(css(".ox.picked")) == 0
}

type Pointer = mouse | finger

// Presses Hilda, moves to a point of the target, and lets go.
fn press_hilda(tab: BrowserTab, pointer: Pointer, target: Str, x: F64) {
  match pointer {
    :mouse => {
      tab.point_at("H, Hilda", 40, 40)
      tab.pointer_down()
      tab.point_at(target, x, 40)
      tab.pointer_up()
    }
    :finger => {
      tab.finger_down("H, Hilda", 40, 40)
      tab.finger_move(target, x, 40)
      tab.finger_up()
    }
  }
}

// The first four letters of the ring, and then those of any oxen that are picked or in the air.
fn outcome(tab: BrowserTab) -> Text {
  "{drawn_ring(tab)[..4]}, {tab.texts(css(".ox.picked, .carried")).join("")}"
}

test "a press that stays on its ox is a click, and any other is a drag, whatever was picked" {
  set_time_limit(2m)
  pointer = each(Pointer.mouse, Pointer.finger)
  (picked, after_click) = each(("", "HEAG, H"), ("H, Hilda", "HEAG, "), ("E, Einar", "EHAG, "))
  tab = open_blank_tab()
  if pointer == :finger { tab.add_touch_screen() }
  tab.visit("/")

  for (target, x, expected) in [
    ("H, Hilda", 40.0, after_click),
    ("H, Hilda", 46.0, after_click),
    ("H, Hilda", 28.0, after_click),
    ("E, Einar", 40.0, "EHAG, "),
    ("G, Gudrun", 40.0, "GEAH, "),
    (css("h1"), 40.0, "HEAG, "),
  ] {
    tab.press("ctrl+z")
    expect outcome(tab) == "HEAG, "
    if not picked.is_empty() { tab.click(picked) }
    press_hilda(tab, pointer, target, x)
    expect outcome(tab) == expected
  }
}

// Drags Gudrun onto Pipaluk in a low window, and turns the wheel without moving the mouse.
fn drag_and_scroll(pixels: F64) -> BrowserTab {
  tab = open_tab("/")
  tab.resize(800, 500)
  tab.hover("G, Gudrun")
  tab.pointer_down()
  tab.hover("P, Pipaluk")
  tab.scroll_by("P, Pipaluk", 0, pixels)
  tab
}

test "after a scroll, a drag swaps with the ox that's now under the pointer" {
  tab = drag_and_scroll(80.0)
  expect tab.name_of(css("#places .target")) == "E, Ebba"
  expect tab.bounding_box(css(".carried")).overlaps(tab.bounding_box("E, Ebba"))
  tab.pointer_up()
  expect drawn_ring(tab) == "HEAEEDITGPAS"
}

test "a scroll that takes the pointer far from every ox leaves the ring as it was" {
  tab = drag_and_scroll(300.0)
  expect tab.count(css("#places .target")) == 0
  tab.pointer_up()
  expect drawn_ring(tab) == opening_ring
}

// The ways that the ring can move under a pointer that's still.
type Shift = wheel(F64) | arrow_keys | window_width(Int)

// Lets go, and returns the ox that had the outline, the ring, and any ox that's picked or in the
// air.
fn let_go(tab: BrowserTab) -> Text {
  outlined = List.filled_by(12, place => tab.count(css("#place-{place}.target"))).find(1)
  tab.pointer_up()
  "{outlined else -1} {drawn_ring(tab)} {tab.texts(css(".ox.picked, .carried")).join("")}"
}

// Lifts Astrid while Hilda is picked, and holds her over this ox.
fn hold_astrid_over(tab: BrowserTab, ox: Str) {
  tab.press("ctrl+z")
  tab.click("H, Hilda")
  tab.point_at("A, Astrid", 30, 30)
  tab.pointer_down()
  tab.hover(ox)
}

test "however the ring moves during a drag, it's as if the pointer had moved to that spot" {
  set_time_limit(2m)
  ox = each("#place-10", "#place-11", "#place-3")
  tab = open_tab("/")
  for shift in [
    Shift.wheel(10.0), :wheel(80.0), :wheel(-80.0), :wheel(170.0), :wheel(400.0), :arrow_keys,
    :window_width(640),
  ] {
    tab.resize(800, 500)
    tab.scroll_by(css("#places"), 0, 90)
    hold_astrid_over(tab, css(ox))
    pointer = middle(tab, ox)
    (before, carried) = (middle(tab, "#places"), middle(tab, ".carried"))
    match shift {
      :wheel(pixels) => tab.scroll_by(css(ox), 0, pixels)
      // The page follows the focus to an ox that's below the window's edge.
      :arrow_keys => for _ in 0..4 { tab.press("left") }
      :window_width(width) => tab.resize(width, 500)
    }

    wait(1s)
    expect middle(tab, "#places") != before
    now = middle(tab, ".carried")
    expect (now.x - carried.x).abs() < 1.0 and (now.y - carried.y).abs() < 1.0
    ring = tab.bounding_box(css("#places"))
    after_shift = let_go(tab)

    // The same drag by hand, in a window that's too tall to scroll.
    tab.resize(if shift is :window_width(width) { width } else { 800 }, 1200)
    hold_astrid_over(tab, css(ox))
    tab.point_at(css("#places"), pointer.x - ring.x, pointer.y - ring.y)
    expect after_shift == let_go(tab)
  }
}
