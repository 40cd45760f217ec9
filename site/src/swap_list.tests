import test_tabs { BrowserTab, css, open_tab }
import ./testing/night_26 { best_rings, gapes_ring, opening_ring }
import ./testing/playing { copy_result, look_at, read_journal, stand_with_each, swap }
import ./testing/reading { drawn_ring, marked, tally }
import ./testing/screens { open_to_plan }

with test_tabs

const gudrun_and_tuuli = "Gudrun (G) and Tuuli (T)"
const ebba_and_astrid = "Ebba (E) and Astrid (A)"
const hilda_and_einar = "Hilda (H) and Einar (E)"

fn listed(tab: BrowserTab) -> List<Text> { tab.texts(css(".made span")) }

fn button_in(row: Int) -> Text { css(".made li:nth-child({row}) button") }

fn has_no_list(tab: BrowserTab) -> Bool {
  tab.count(css(".made")) == 0 and not tab.has_text(css("main"), "Take back")
}

fn make_both_swaps(tab: BrowserTab) {
  for ox in ["G, Gudrun", "T, Tuuli", "E, Ebba", "A, Astrid"] { tab.click(ox) }
  expect drawn_ring(tab) == gapes_ring and listed(tab) == [gudrun_and_tuuli, ebba_and_astrid]
}

// A tab in which only Ebba and Astrid are still swapped.
fn open_with_first_taken_back() -> BrowserTab {
  tab = open_tab("/")
  expect has_no_list(tab)
  make_both_swaps(tab)
  expect tab.texts(css(".made button")) == ["Take back", "Take back"] and not has_no_list(tab)
  tab.click(button_in(1))
  tab
}

test "the first swap is taken back, and the second still stands, after a reload too" {
  tab = open_with_first_taken_back()
  if each(false, true) { tab.reload() }
  expect drawn_ring(tab) == "HEAGEDITAPES" and tally(tab) == ["1 of 5", "3", "24", "0"]
  expect tab.is_visible("1 swap left") and tab.is_visible("Hint (4)")
  expect tab.texts(css(".packs :is(b, small, em)")) == ["T–A", "TAP, TAPE, TAPES", "Will hold"]
  expect listed(tab) == [ebba_and_astrid]
}

test "taking back the second swap is the same as Undo, and the list goes with the last" {
  tab = open_tab("/")
  make_both_swaps(tab)
  tab.click(each(button_in(2), "Undo"))
  expect drawn_ring(tab) == "HEATEDIGEPAS" and tally(tab)[2] == "20"
  expect tab.texts(css(".packs :is(b, em)")) == ["G–E", "Will break"]
  expect listed(tab) == [gudrun_and_tuuli]
  tab.click(button_in(1))
  expect drawn_ring(tab) == opening_ring and tab.is_visible("2 swaps left") and has_no_list(tab)
}

test "a swap that's taken back can be spent again, and Undo takes the last that stands" {
  tab = open_with_first_taken_back()
  swap(tab, 0, 1)
  expect drawn_ring(tab) == "EHAGEDITAPES" and listed(tab) == [ebba_and_astrid, hilda_and_einar]
  swap(tab, 2, 3)
  expect tab.is_visible("Both swaps are used. Undo one to try another.")
  is_by_keys = each(false, true)
  for ring in ["HEAGEDITAPES", opening_ring] {
    if is_by_keys { tab.press("ctrl+z") } else { tab.click("Undo") }
    expect drawn_ring(tab) == ring
  }
}

test "the journal has just the swap that stood, and nothing is taken back after the charge" {
  tab = open_with_first_taken_back()
  tab.click("Stand firm")
  expect tally(tab)[3] == "34" and has_no_list(tab)
  expect read_journal(tab) == ["Wave 1 / held / 34 / 24, best 30"]
  look_at(tab, 1)
  expect tab.is_visible("A wall of 24. Ebba swapped with Astrid.")
  expect marked(tab) == ["A, Astrid", "E, Ebba"]
  for viewpoint in ["As it opened", "Best ring", "As played"] {
    tab.click(viewpoint)
    expect has_no_list(tab)
  }

  tab.click("Back to the night")
  tab.click("Next wave")
  expect drawn_ring(tab) == "HEAGEDINOPES" and has_no_list(tab)
}

test "a hint's swap is taken back, which neither spends a hint nor gives one back" {
  tab = open_tab("/")
  tab.click("Hint (4)")
  tab.click("Show me (3)")
  expect drawn_ring(tab) == gapes_ring and listed(tab) == [gudrun_and_tuuli, ebba_and_astrid]
  tab.click(button_in(1))
  expect drawn_ring(tab) == "HEAGEDITAPES"
  tab.click("Show again")
  expect drawn_ring(tab) == gapes_ring
  tab.click("Stand firm")
  tab.click("Next wave")
  expect tab.is_visible("Hint (2)")
}

test "a swap is taken back in practice, and the night keeps its own" {
  tab = open_with_first_taken_back()
  tab.click("Stand firm")
  tab.click("Next wave")
  swap(tab, 0, 1)
  saved = tab.stored(:local, "night")
  look_at(tab, 1)
  tab.click("Try again")
  expect has_no_list(tab)
  make_both_swaps(tab)
  tab.click(button_in(1))
  expect listed(tab) == [ebba_and_astrid]
  tab.click("Stand firm")
  expect tab.is_visible("That would score 34 points: 10 for wolves and 24 for the wall.")
  expect has_no_list(tab)
  tab.click("Back to the night")
  expect drawn_ring(tab) == "EHAGEDINOPES" and listed(tab) == [hilda_and_einar]
  expect tab.stored(:local, "night") == saved
}

test "a swap of two oxen with one letter is taken back, and the link doesn't have it" {
  set_time_limit(2m)
  tab = open_tab("/")
  for ox in ["E, Einar", "E, Elka", "G, Gudrun", "T, Tuuli"] { tab.click(ox) }
  expect listed(tab) == ["Einar (E) and Elka (E)", gudrun_and_tuuli]
  expect tab.name_of(css("#place-1")) == "E, Elka"
  tab.click(button_in(1))
  expect drawn_ring(tab) == "HEATEDIGEPAS" and tab.is_visible("1 swap left")
  expect tab.name_of(css("#place-1")) == "E, Einar"
  stand_with_each(tab, best_rings)
  friend = open_tab(copy_result(tab).1, browser: "friend")
  expect friend.is_visible("377 points")
  friend.click("See how it went")
  friend.click("Wave 1")
  expect marked(friend) == ["T, Tuuli", "G, Gudrun", "A, Astrid", "E, Ebba"]
}

test "the first swap waits, and says why, while the second has moved one of its oxen" {
  (place, second) = each((2, "Hilda (H) and Anouk (A)"), (0, hilda_and_einar[..]))
  tab = open_tab("/")
  swap(tab, 0, 1)
  swap(tab, 1, place)
  expect listed(tab) == [hilda_and_einar, second] and tab.is_disabled(button_in(1))
  expect tab.texts(css(".made small"))
    == ["The second swap moved one of them again. Take that back first."]
  tab.click(button_in(2))
  expect drawn_ring(tab) == "EHAGEDITEPAS" and tab.count(css(".made small")) == 0
  tab.click(button_in(1))
  expect drawn_ring(tab) == opening_ring
}

test "a double click takes back one swap, and puts back an ox that was picked" {
  tab = open_tab("/")
  make_both_swaps(tab)
  tab.double_click(button_in(1))
  expect listed(tab) == [ebba_and_astrid]
  tab.click("H, Hilda")
  tab.click(button_in(1))
  expect drawn_ring(tab) == opening_ring and tab.count(css(".ox.picked")) == 0
}

test "two tabs share one list" {
  (tab, other) = (open_tab("/"), open_tab("/"))
  make_both_swaps(tab)
  other.click(button_in(1))
  swap(tab, 0, 1)
  expect listed(other) == [ebba_and_astrid, hilda_and_einar]
  tab.click(button_in(1))
  expect drawn_ring(other) == "EHAGEDITEPAS" and listed(other) == [hilda_and_einar]
}

test "the keyboard takes back each swap, by a button that names it, and keeps its place" {
  set_time_limit(2m)
  tab = open_to_plan(each(false, true))
  (row, other) = each((1, ebba_and_astrid), (2, gudrun_and_tuuli))
  make_both_swaps(tab)
  expect [1, 2].map(it => tab.name_of(button_in(it)))
    == ["Take back swap 1, {gudrun_and_tuuli}", "Take back swap 2, {ebba_and_astrid}"]
  tab.focus("Stand firm")
  for _ in 0..row { tab.press("tab") }
  tab.press("enter")
  expect tab.is_focused("Take back swap 1, {other}")
  tab.press("space")
  expect drawn_ring(tab) == opening_ring and tab.is_focused(css("#moves"))
}

test "the focus stays with the moves when the keys for Undo remove its button" {
  tab = open_tab("/")
  make_both_swaps(tab)
  for row in [2, 1] {
    tab.focus(button_in(row))
    tab.press("ctrl+z")
    expect listed(tab).size == row - 1 and tab.is_focused(css("#moves"))
  }
}

test "on a phone the list fits, and lies wholly below Stand firm" {
  set_time_limit(2m)
  tab = open_to_plan(each(false, true))
  swap(tab, 3, 9)
  swap(tab, 9, 10)
  for width in [320, 390] {
    tab.resize(width, 664)
    (list, button) = (tab.bounding_box(css(".made")), tab.bounding_box("Stand firm"))
    expect list.y >= button.y + button.height
    expect list.x >= 0.0 and list.x + list.width <= F64(width)
    expect not tab.overflows_horizontally(css(".made"))
  }
}

// The page is scrolled to its end, so Stand firm comes down to where the last row was.
test "on a phone a double click on the last Take back doesn't stand firm" {
  tab = open_tab("/")
  tab.resize(390, 664)
  swap(tab, 9, 10)
  tab.scroll_by(css("html"), 0, 1000)
  row = tab.bounding_box(button_in(1))
  tab.double_click(button_in(1))
  expect tab.bounding_box("Stand firm").overlaps(row)
  expect tab.is_visible("2 swaps left") and tab.count(css("dialog")) == 0
}
