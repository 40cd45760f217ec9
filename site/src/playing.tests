import test_tabs { BrowserTab, css }
import ./herd { ring_size }

// The letters that are drawn in the ring, clockwise from the top.
pub fn drawn_ring(tab: BrowserTab) -> Text {
  List.filled_by(ring_size, place => tab.texts(css(".ox[data-index='{place}']")).join("")).join("")
}

pub fn drawn_joins(tab: BrowserTab) -> Text { tab.texts(css(".join")).join(" ") }

pub fn swap(tab: BrowserTab, first: Int, second: Int) {
  tab.click(css("#place-{first}"))
  tab.click(css("#place-{second}"))
}

// The wave, the calves, the wall and the score.
pub fn tally(tab: BrowserTab) -> List<Text> { tab.texts(css(".tally dd")) }
