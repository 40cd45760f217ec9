// Steps that a player takes on the page.
import test_tabs { BrowserTab, css }
import ../herd { ring_size }
import ../night { Night }
import ./nights { hold }
import ./reading { drawn_ring, journal_rows }

pub fn swap(tab: BrowserTab, first: Int, second: Int) {
  tab.click(css("#place-{first}"))
  tab.click(css("#place-{second}"))
}

// Holds this many waves, and returns the night as the page should then have it.
pub fn hold_waves(tab: BrowserTab, take night: Night, count: Int) -> Night {
  for _ in 0..count {
    for it in night.wave.answer { swap(tab, it.first, it.second) }
    tab.click("Stand firm")
    hold(edit night)
    if night.is_over() { break }
    tab.click("Next wave")
    night.next_wave()
  }

  night
}

// Loses the first night, by making no swaps.
pub fn lose(tab: BrowserTab) {
  for wave in 1..=3 {
    if wave > 1 { tab.click("Next wave") }
    tab.click("Stand firm")
    tab.click("Let them come")
  }
}

pub fn stand_with(tab: BrowserTab, ring: Str) {
  make(tab, ring)
  tab.click("Stand firm")
}

// Stands firm with each ring in turn, a wave apiece, and stops at the last one's charge.
pub fn stand_with_each(tab: BrowserTab, rings: [Str]) {
  for at, ring in rings {
    if at > 0 { tab.click("Next wave") }
    stand_with(tab, ring)
  }
}

// Makes this ring by the fewest swaps.
pub fn make(tab: BrowserTab, ring: Str) {
  var letters = drawn_ring(tab).into_bytes()
  for place in 0..ring_size {
    if letters[place] == ring[place] { continue }
    others = List
      .filled_by(ring_size, at => at)
      .filter(at => letters[at] == ring[place] and letters[at] != ring[at])
    other = others.max_by(at => ring[at] == letters[place]) else panic("no ox wears that letter")
    swap(tab, place, other)
    letters.swap(place, other)
  }

  expect drawn_ring(tab) == ring
}

pub fn read_journal(tab: BrowserTab) -> List<Text> {
  tab.click("Journal")
  rows = journal_rows(tab)
  tab.click("Close")
  rows
}

pub fn look_at(tab: BrowserTab, wave_number: Int) {
  tab.click("Journal")
  tab.click("Wave {wave_number}")
}

// Copies the result, and returns its first two lines and then the link without the site's name.
pub fn copy_result(tab: BrowserTab) -> (Text, Text) {
  tab.click("Copy result")
  copied = tab.copied() else panic("nothing was copied")
  (result, some(link)) = copied.cut_last('\n') else panic("there's only one line")
  expect link.starts_with("http") and link.bytes.count(it => it == '/') == 3
  ("{result}", "/{link.cut_last('/').1 else ""}")
}
