import test_tabs { css, open_tab }
import ./testing/playing { swap }
import ./testing/reading { drawn_ring, tally }

test "a move in another tab drops the picked ox and the open question" with test_tabs {
  (tab, other) = (open_tab("/"), open_tab("/"))
  tab.click("H, Hilda")
  tab.click("Stand firm")
  expect tab.is_visible("Let them come")
  swap(other, 9, 10)
  other.click("Stand firm")
  other.click("Next wave")
  expect tally(tab) == tally(other) and drawn_ring(tab) == "HEAGEDINOAPS"
  expect not tab.is_visible("Let them come") and tab.count(css(".ox.picked")) == 0
}
