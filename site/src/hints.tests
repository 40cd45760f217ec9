import test_tabs { BrowserTab, css, open_tab }
import ./testing/night_26 { best_rings, gapes_ring, tied_ring }
import ./testing/playing { look_at, make, stand_with, stand_with_each, swap }
import ./testing/reading { drawn_ring, tally }

with test_tabs

const no_hint_used = "No safe ring is stronger than this one, so no hint was used."

// Whether the page has the sentence, in a place where a screen reader hears it.
fn is_told(tab: BrowserTab) -> Bool {
  expect tab.is_visible(no_hint_used) == tab.texts(css("[role=status] p")).has(no_hint_used)
  tab.is_visible(no_hint_used)
}

// This wave opens with its best ring already standing.
fn open_at_best_ring() -> BrowserTab {
  tab = open_tab("/")
  tab.click("New night")
  tab.type("Night number", "59462")
  tab.click("Begin")
  stand_with_each(tab, ["MENDSETETAHA", "MENDSLITEAHA"])
  tab.click("Next wave")
  tab
}

test "a wave that opens with its best ring takes no hint, however often it's asked" {
  tab = open_at_best_ring()
  expect not is_told(tab)
  for _ in 0..2 {
    tab.click("Hint (4)")
    expect tab.is_visible("Hint (4)") and is_told(tab) and drawn_ring(tab) == "MENDSLOPEAHA"
  }

  tab.click("Stand firm")
  expect tally(tab) == ["3 of 5", "3", "44", "{104 + 64}"] and not is_told(tab)
  tab.click("Next wave")
  expect tally(tab)[0] == "4 of 5" and tab.is_visible("Hint (4)") and not is_told(tab)
}

test "a ring that ties with the best takes no hint, and its swap still stands" {
  tab = open_at_best_ring()
  swap(tab, 5, 10)
  expect tally(tab)[2] == "44"
  tab.click("Hint (4)")
  expect tab.is_visible("Hint (4)") and is_told(tab) and drawn_ring(tab) == "MENDSHOPEALA"
  expect tab.texts(css(".made span")) == ["Leif (L) and Hilda (H)"]
}

test "the best ring takes no hint, but a weaker one that holds does" {
  tab = open_tab("/")
  make(tab, gapes_ring)
  tab.click("Hint (4)")
  expect tab.is_visible("Hint (4)") and is_told(tab) and tab.count(css(".hint")) == 0
  tab.click("Take back swap 1, Gudrun (G) and Tuuli (T)")
  expect drawn_ring(tab) == "HEAGEDITAPES" and tally(tab)[2] == "24" and not is_told(tab)
  tab.click("Hint (4)")
  expect tab.is_visible("From the ring as this wave found it, try for GAP, GAPE and GAPES.")
  expect tab.is_visible("Show me (3)") and not is_told(tab)
}

test "Show me is free while the best ring stands, and costs a hint once it doesn't" {
  tab = open_tab("/")
  tab.click("Hint (4)")
  make(tab, gapes_ring)
  tab.click("Show me (3)")
  expect tab.is_visible("Show me (3)") and is_told(tab)
  tab.click("Undo")
  expect drawn_ring(tab) == "HEATEDIGEPAS"
  tab.click("Show me (3)")
  expect drawn_ring(tab) == gapes_ring and not is_told(tab)
  tab.click("Stand firm")
  tab.click("Next wave")
  expect tab.is_visible("Hint (2)")
}

test "the sentence goes with any change to the ring, and doesn't come back with the ring" {
  tab = open_at_best_ring()
  tab.click("Hint (4)")

  // The second of these trades two oxen that both wear E.
  (first, second) = each((5, 10), (1, 8))
  mover = if each(true, false) { tab } else { open_tab("/") }
  swap(mover, first, second)
  expect tab.is_visible("1 swap left") and not is_told(tab)
  mover.click("Undo")
  expect drawn_ring(tab) == "MENDSLOPEAHA" and not is_told(tab)
}

test "the sentence outlasts a picked ox, a refused move and practice" {
  tab = open_at_best_ring()
  saved = tab.stored(:local, "night")
  tab.click("M, Malik")
  tab.click("Hint (4)")
  expect tab.texts(css(".ox.picked")) == ["M"]
  tab.press("ctrl+z")
  expect is_told(tab)
  look_at(tab, 1)
  tab.click("Try again")
  swap(tab, 0, 1)
  expect not is_told(tab)
  tab.click("Back to the night")
  expect is_told(tab) and tab.stored(:local, "night") == saved
}

test "with no hints left the button is disabled, even on the best ring" {
  tab = open_tab("/")
  for (hint, show_me) in [("Hint (4)", "Show me (3)"), ("Hint (2)", "Show me (1)")] {
    for label in [hint, show_me, "Stand firm", "Next wave"] { tab.click(label) }
  }

  make(tab, best_rings[2])
  expect tab.is_disabled("Hint (0)") and not is_told(tab)
}

test "Show again puts its own ring in place of one that ties with it" {
  tab = open_tab("/")
  stand_with(tab, gapes_ring)
  for label in ["Next wave", "Hint (4)", "Show me (3)", "Undo", "Undo"] { tab.click(label) }
  make(tab, tied_ring)
  expect tally(tab)[2] == "32"
  tab.click("Show again")
  expect drawn_ring(tab) == best_rings[1] and tally(tab)[2] == "32" and not is_told(tab)
}
