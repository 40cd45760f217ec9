import test_tabs { BrowserTab, css, open_tab }
import ./playing { drawn_ring, make, stand_with, swap, tally }

with test_tabs

const no_hint_used = "No safe ring is stronger than this one, so no hint was used."

// Whether the page has the sentence, in a place where a screen reader hears it.
fn is_told(tab: BrowserTab) -> Bool {
  expect tab.is_visible(no_hint_used) == tab.texts(css("[role=status] p")).has(no_hint_used)
  tab.is_visible(no_hint_used)
}

// This wave opens with its best ring already standing.
fn open_at_best_ring() -> BrowserTab {
  tab = open_tab("/")
  tab.click("New night")
  tab.type("Night number", "59462")
  tab.click("Begin")
  for ring in ["MENDSETETAHA", "MENDSLITEAHA"] {
    stand_with(tab, ring)
    tab.click("Next wave")
  }

  tab
}

test "a wave that opens with its best ring takes no hint, however often it's asked" {
  tab = open_at_best_ring()
  expect not is_told(tab)
  for _ in 0..2 {
    tab.click("Hint (4)")
    expect tab.is_visible("Hint (4)") and is_told(tab) and drawn_ring(tab) == "MENDSLOPEAHA"
  }

  tab.click("Stand firm")
  expect tally(tab) == ["3 of 5", "3", "44", "{104 + 64}"] and not is_told(tab)
  tab.click("Next wave")
  expect tally(tab)[0] == "4 of 5" and tab.is_visible("Hint (4)") and not is_told(tab)
}

test "a ring that ties with the best takes no hint, and its swap still stands" {
  tab = open_at_best_ring()
  swap(tab, 5, 10)
  expect tally(tab)[2] == "44"
  tab.click("Hint (4)")
  expect tab.is_visible("Hint (4)") and is_told(tab) and drawn_ring(tab) == "MENDSHOPEALA"
  expect tab.texts(css(".made span")) == ["Leif (L) and Hilda (H)"]
}

test "the best ring takes no hint, but a weaker one that holds does" {
  tab = open_tab("/")
  make(tab, "HEATEDIGAPES")
  tab.click("Hint (4)")
  expect tab.is_visible("Hint (4)") and is_told(tab) and tab.count(css(".hint")) == 0
  tab.click("Take back swap 1, Gudrun (G) and Tuuli (T)")
  expect drawn_ring(tab) == "HEAGEDITAPES" and tally(tab)[2] == "24" and not is_told(tab)
  tab.click("Hint (4)")
  expect tab.is_visible("From the ring as this wave found it, try for GAP, GAPE and GAPES.")
  expect tab.is_visible("Show me (3)") and not is_told(tab)
}

test "Show me is free while the best ring stands, and costs a hint once it doesn't" {
  tab = open_tab("/")
  tab.click("Hint (4)")
  make(tab, "HEATEDIGAPES")
  tab.click("Show me (3)")
  expect tab.is_visible("Show me (3)") and is_told(tab)
  tab.click("Undo")
  expect drawn_ring(tab) == "HEATEDIGEPAS"
  tab.click("Show me (3)")
  expect drawn_ring(tab) == "HEATEDIGAPES" and not is_told(tab)
  tab.click("Stand firm")
  tab.click("Next wave")
  expect tab.is_visible("Hint (2)")
}
