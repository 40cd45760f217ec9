import test_tabs { css, open_tab }
import ./playing { drawn_ring, lose, tally }

with test_tabs

test "a season and a number start that night" {
  tab = open_tab("/")
  tab.click("H, Hilda")
  tab.click("New night")
  tab.click("Polar Night")
  tab.type("Night number", "3")
  tab.click("Begin")
  expect tab.is_visible("Polar Night · night 3") and drawn_ring(tab) == "OEIETTAPERMA"
  expect tally(tab) == ["1 of 12", "5", "16", "0"] and tab.count(css(".calf")) == 5
  expect tab.count(css(".ox.picked")) == 0
}

test "a bad number starts nothing, and a blank one starts some other night" {
  tab = open_tab("/")
  tab.click("New night")
  for typed in ["0", "100000", "ox", ""] {
    expect drawn_ring(tab) == "HEAGEDITEPAS"
    tab.type("Night number", typed)
    tab.click("Begin")
  }

  expect drawn_ring(tab) != "HEAGEDITEPAS"
}

test "a finished night can be shared, and its score is remembered" {
  tab = open_tab("/")
  lose(tab)
  tab.click("Copy result")
  expect tab.copied() == "The Musk Ox Ring: First Frost, night 26\n🟥🟥🟥 42 points"
  tab.reload()
  tab.click("Another night")
  expect tab.texts(css(".seasons .badge")) == ["Best 42"]
}
