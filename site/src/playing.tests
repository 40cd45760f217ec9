import test_tabs { BrowserTab, css, open_tab }
import ./geometry { Point }
import ./herd { ring_size }
import ./night { Night }

// The letters that are drawn in the ring, clockwise from the top.
pub fn drawn_ring(tab: BrowserTab) -> Text {
  List.filled_by(ring_size, place => tab.texts(css(".ox[data-index='{place}']")).join("")).join("")
}

pub fn drawn_joins(tab: BrowserTab) -> Text { tab.texts(css(".join")).join(" ") }

pub fn middle(tab: BrowserTab, selector: Str) -> Point {
  box = tab.bounding_box(css(selector))
  Point { x: box.x + box.width / 2.0, y: box.y + box.height / 2.0 }
}

pub fn swap(tab: BrowserTab, first: Int, second: Int) {
  tab.click(css("#place-{first}"))
  tab.click(css("#place-{second}"))
}

// The wave, the calves, the wall and the score.
pub fn tally(tab: BrowserTab) -> List<Text> { tab.texts(css(".tally dd")) }

// Makes the same swaps on the page and in `night`, which tells the test what the answer is.
pub fn play_answer(tab: BrowserTab, edit night: Night) {
  for it in copy night.wave.answer {
    swap(tab, it.first, it.second)
    night.play(:swap(it))
  }
}

// Holds this many waves, and returns the night as the page should then have it.
pub fn hold_waves(tab: BrowserTab, take night: Night, count: Int) -> Night {
  for _ in 0..count {
    play_answer(tab, edit night)
    tab.click("Stand firm")
    night.play(:charge)
    if night.is_over() { break }
    tab.click("Next wave")
    night.next_wave()
  }

  night
}

// Loses the first night, by making no swaps.
pub fn lose(tab: BrowserTab) {
  for wave in 1..=3 {
    if wave > 1 { tab.click("Next wave") }
    tab.click("Stand firm")
    tab.click("Let them come")
  }
}

// Makes this ring by the fewest swaps, and stands firm.
pub fn stand_with(tab: BrowserTab, ring: Str) {
  make(tab, ring)
  tab.click("Stand firm")
}

pub fn make(tab: BrowserTab, ring: Str) {
  var letters = drawn_ring(tab).into_bytes()
  for place in 0..ring_size {
    if letters[place] == ring[place] { continue }
    others = List
      .filled_by(ring_size, at => at)
      .filter(at => letters[at] == ring[place] and letters[at] != ring[at])
    other = others.max_by(at => ring[at] == letters[place]) else panic("no ox wears that letter")
    swap(tab, place, other)
    letters.swap(place, other)
  }

  expect drawn_ring(tab) == ring
}

// The rows of the journal, which has to be open.
pub fn journal_rows(tab: BrowserTab) -> List<Text> {
  tab.texts(css("dialog td")).chunks(4).map(cells => cells.join(" / "))
}

pub fn read_journal(tab: BrowserTab) -> List<Text> {
  tab.click("Journal")
  rows = journal_rows(tab)
  tab.click("Close")
  rows
}

pub fn look_at(tab: BrowserTab, wave_number: Int) {
  tab.click("Journal")
  tab.click("Wave {wave_number}")
}

// Copies the result, and returns its first two lines and then the link without the site's name.
pub fn copy_result(tab: BrowserTab) -> (Text, Text) {
  tab.click("Copy result")
  copied = tab.copied() else panic("nothing was copied")
  (result, some(link)) = copied.cut_last('\n') else panic("there's only one line")
  expect link.starts_with("http") and link.bytes.count(it => it == '/') == 3
  ("{result}", "/{link.cut_last('/').1 else ""}")
}

// One of each thing that the page can show: an address, and the buttons to press from there.
pub fn screens() -> List<(Text, List<Text>)> {
  link = "/#autumn-26-zz-17b5799f"
  hinted: List<Text> = ["Hint (4)", "Show me (3)"]
  broken: List<Text> = ["Stand firm", "Let them come"]
  lost = broken + ["Next wave"] + broken + ["Next wave"] + broken
  looking = broken + ["Journal", "Wave 1"]
  [
    ("/", []),
    ("/", ["Rules"]),
    ("/", ["Words"]),
    ("/", ["New night"]),
    ("/", ["Stand firm"]),
    ("/", hinted),
    ("/", hinted + ["Undo"]),
    ("/", hinted + ["Stand firm", "Next wave", "Hint (2)"] + broken + ["Next wave"]),
    ("/", broken),
    ("/", broken + ["Journal"]),
    ("/", looking),
    ("/", looking + ["Try again"]),
    ("/", looking + ["Try again", "Stand firm"]),
    ("/", lost),
    ("/", lost + ["Another night"]),
    (link, []),
    (link, ["New night"]),
    (link, ["See how it went"]),
    (link, ["See how it went", "Wave 1"]),
  ]
}

pub fn open_screen(screen: (Text, List<Text>), browser: Str = "tab") -> BrowserTab {
  tab = open_tab(screen.0, browser: browser)
  for button in screen.1 { tab.press_in(button, "enter") }
  tab
}
