import test_tabs { BrowserTab, css, open_tab }
import ./night { Night }
import ./testing/night_26 { opening_ring }
import ./testing/playing { copy_result, hold_waves, lose, swap }
import ./testing/reading { drawn_ring, tally }

with test_tabs

test "a season and a number start that night" {
  tab = open_tab("/")
  tab.click("H, Hilda")
  tab.click("New night")
  tab.click("Polar Night")
  tab.type("Night number", "3")
  tab.click("Begin")
  expect tab.is_visible("Polar Night · night 3") and drawn_ring(tab) == "OEIETTAPERMA"
  expect tally(tab) == ["1 of 12", "5", "16", "0"] and tab.count(css(".calf")) == 5
  expect tab.count(css(".ox.picked")) == 0
}

test "a bad number starts nothing, and a blank one starts some other night" {
  tab = open_tab("/")
  tab.click("New night")
  for typed in ["0", "100000", "ox", ""] {
    expect drawn_ring(tab) == opening_ring
    tab.type("Night number", typed)
    tab.click("Begin")
  }

  expect drawn_ring(tab) != opening_ring
}

test "a finished night can be shared, and its score is remembered" {
  tab = open_tab("/")
  lose(tab)
  expect copy_result(tab).0 == "The Musk Ox Ring: First Frost, night 26\n🟥🟥🟥 42 points"
  tab.reload()
  tab.click("Another night")
  expect tab.texts(css(".seasons .badge")) == ["Best 42"]
}

const warning = "This gives up the night that you're playing."

fn warns(tab: BrowserTab) -> Bool {
  tab.click("New night")
  is_shown = tab.is_visible(warning)
  tab.click("Cancel")
  is_shown
}

test "in wave 1 there's a warning after a swap or a hint, and at dawn there's none" {
  set_time_limit(2m)
  tab = open_tab("/")
  expect not warns(tab)
  swap(tab, 9, 10)
  expect warns(tab)
  tab.click("Undo")
  expect not warns(tab)
  tab.click("Hint (4)")
  expect warns(tab)
  _ = hold_waves(tab, Night(:autumn, 26), 5)
  expect tab.is_visible("Dawn, and the wolves are gone") and not warns(tab)
}
