import json
import test_tabs { css, open_tab }
import ./testing/night_26 { opening_ring, tea_ring }
import ./testing/playing { swap }
import ./testing/reading { drawn_ring, tally }

test "a reload keeps the night, and doesn't give a swap back" with test_tabs {
  tab = open_tab("/")
  swap(tab, 9, 10)
  tab.reload()
  expect drawn_ring(tab) == tea_ring and tab.is_visible("1 swap left")
  tab.click("Undo")
  expect drawn_ring(tab) == opening_ring
}

test "a newcomer's first night opens with words that overlap, and a word that wraps" {
  opening = Night(:autumn, first_night).wave.opening
  expect wall_of(opening).any(strength => strength >= 2)
  expect readings_of(opening).any(it => it.start + it.word.size > herd.ring_size)
}

test "a saved night is refused if it has an ox twice, or wolves at a strong join" {
  text = json.encode(Night(:autumn, first_night))
  expect json.try_decode<Night>(text) == Night(:autumn, first_night)
  expect json.try_decode<Night>(text.replace("hilda", "olaf")) is none
  expect json.try_decode<Night>(text.replace(`"join":7`, `"join":9`)) is none
}

test "a move in another tab drops the picked ox and the open question" with test_tabs {
  (tab, other) = (open_tab("/"), open_tab("/"))
  tab.click("H, Hilda")
  tab.click("Stand firm")
  expect tab.is_visible("Let them come")
  swap(other, 9, 10)
  other.click("Stand firm")
  other.click("Next wave")
  expect tally(tab) == tally(other) and drawn_ring(tab) == "HEAGEDINOAPS"
  expect not tab.is_visible("Let them come") and tab.count(css(".ox.picked")) == 0
}
