import test_tabs { css, open_tab }
import ./testing/night_26 { won_link }
import ./testing/reading { middle }
import ./testing/screens { open_screen, screens }

with test_tabs

// The first night's ring reads HEAGEDITEPAS, and its wolf waits between the T and the E.
test "the first screen shows the words, the strength of each join, and the wolf" {
  tab = open_tab("/")
  expect tab.texts(css(".ribbon")).sorted() == ["AGE", "AGED", "ASH", "EDIT", "PAS", "SHE"]
  expect tab.texts(css(".join")).join(" ") == "1 0 2 2 2 1 1 0/1 0 1 2 2"
  expect tab.attribute(css(".wolf"), "data-join") == "7"
  expect tab.count(css(".ox")) == 18 and tab.count(css(".ox.resting")) == 6
}

test "the ring is drawn clockwise, with the wolf outside the join that it will attack" {
  tab = open_tab("/")
  for place in 0..12 {
    (ox, button) = (middle(tab, ".ox[data-index='{place}']"), middle(tab, "#place-{place}"))
    expect (ox.x - button.x).abs() < 10.0 and (ox.y - button.y).abs() < 10.0
  }

  // Places 7 and 8 are at seven and eight o'clock.
  (seven, eight) = (middle(tab, "#place-7"), middle(tab, "#place-8"))
  (badge, wolf) = (middle(tab, ".attacked"), middle(tab, ".wolf"))
  expect wolf.x < eight.x < badge.x < seven.x < middle(tab, "#place-0").x
  expect eight.y < badge.y < seven.y < wolf.y
}

test "a ribbon runs from its first letter to its last" {
  tab = open_tab("/")

  // SHE goes over the top, from eleven o'clock to an arrowhead just short of one.
  expect tab.attribute(css("#ribbon-135"), "d") == "M-138.1 -248.2 A284 284 0 0 1 128.9 -253.0"
}

test "the next ox to step out is at the left of the line" {
  tab = open_tab("/")
  expect tab.texts(css(".ox[data-index='12']")) == ["N"]
  expect middle(tab, ".ox[data-index='12']").x < middle(tab, ".ox[data-index='13']").x
}

test "on a phone the tally is on the first screen, with the ring" {
  (width, height) = each((320, 568), (390, 664))
  tab = open_tab("/")
  tab.resize(width, height)
  expect not tab.overflows_horizontally(css(".tally"))
  for part in [".tally", ".field"] {
    box = tab.bounding_box(css(part))
    expect box.y >= 0.0 and box.y + box.height <= F64(height)
  }
}

// A night of five waves has a longer card and journal than any in `screens`.
fn fuller_screens() -> List<(Text, List<Text>)> {
  presses: List<Text> = ["See how it went", "Wave 5", "Try again", "Stand firm"]
  List.filled_by(presses.size + 1, count => ("/#{won_link}", presses[..count]))
}

const parts = [
  "html", "header", ".field", ".side", ".card", ".strip", ".row", "button", "dialog",
  "dialog table", ".data-table", "[role=tablist]",
]

test "down to 280 pixels wide, no screen has a control or a row that's cut off" {
  set_time_limit(2m)
  tab = open_screen(each(screens() + fuller_screens()))
  var cut_off = List<Text>()
  for (width, height) in [(390, 653), (320, 653), (320, 568), (300, 653), (280, 653)] {
    tab.resize(width, height)
    for part in parts {
      if tab.count(css(part)) == 0 { continue }
      is_outside =
        tab.bounding_boxes(css(part)).any(it => it.x < 0.0 or it.x + it.width > F64(width))
      if is_outside or tab.overflows_horizontally(css(part)) { cut_off.push("{part} at {width}") }
    }
  }

  expect cut_off == []
}

test "random play never breaks the page or loses an ox" {
  set_time_limit(2m)
  tab = open_tab("/")
  tab.run_random_steps(80)
  expect tab.texts(css(".ox")).join("") == "AADEEEGHILMNOPRSTT"
}
