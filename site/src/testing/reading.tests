// Questions about what the page shows. None of them presses anything.
import test_tabs { BrowserTab, css }
import ../geometry { Point }
import ../herd { ring_size }

// The letters that are drawn in the ring, clockwise from the top.
pub fn drawn_ring(tab: BrowserTab) -> Text {
  List.filled_by(ring_size, place => tab.texts(css(".ox[data-index='{place}']")).join("")).join("")
}

pub fn drawn_joins(tab: BrowserTab) -> Text { tab.texts(css(".join")).join(" ") }

pub fn middle(tab: BrowserTab, selector: Str) -> Point {
  box = tab.bounding_box(css(selector))
  Point { x: box.x + box.width / 2.0, y: box.y + box.height / 2.0 }
}

// The labels of the oxen that are marked as moved, clockwise from the top. The picture and the
// strip have to agree with them.
pub fn marked(tab: BrowserTab) -> List<Text> {
  labels = List.filled_by(ring_size, place => tab.name_of(css("#place-{place}")))
  moved = labels.filter_map(label => label.strip_suffix(", moved").map(it => "{it}"))
  expect tab.texts(css(".ox.moved")).sorted() == moved.map(label => "{label[..1]}").sorted()
  expect tab.count(css(".strip .moved")) == moved.size
  moved
}

// The wave, the calves, the wall and the score.
pub fn tally(tab: BrowserTab) -> List<Text> { tab.texts(css(".tally dd")) }

// The rows of the journal, which has to be open.
pub fn journal_rows(tab: BrowserTab) -> List<Text> {
  tab.texts(css("dialog td")).chunks(4).map(cells => cells.join(" / "))
}
