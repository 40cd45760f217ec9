import test_tabs { BrowserTab, css, open_tab }
import ./testing/night_26 { best_rings, gapes_ring, opening_ring, tea_ring, tied_ring }
import ./testing/playing { look_at, lose, make, read_journal, stand_with, stand_with_each, swap }
import ./testing/reading { drawn_joins, drawn_ring, marked, tally }

with test_tabs

// The ring, those who are resting, where the wolves are, and the names of the marked oxen.
fn picture(tab: BrowserTab) -> Text {
  resting = List.filled_by(6, at => tab.texts(css(".ox[data-index='{12 + at}']")).join(""))
  names = marked(tab).map(label => "{label[3..]}")
  wolves = List.filled_by(12, join => "{join} ".repeat(tab.count(css(".wolf[data-join='{join}']"))))
  "{drawn_ring(tab)} {resting.join("")} {wolves.join("")}[{names.join(" ")}]"
}

test "a wave is drawn as it was played, as it opened and with its best ring" {
  tab = open_tab("/")
  stand_with(tab, tea_ring)
  tab.click("Next wave")
  if each(false, true) { tab.reload() }
  look_at(tab, 1)
  expect tab.is_focused(css("h2", text: "Looking back at wave 1")) and tab.count(css(".tally")) == 0
  expect picture(tab) == "{tea_ring} NOTMLR 7 [Astrid Pipaluk]"
  expect tab.is_visible("A wall of 12. Pipaluk swapped with Astrid.")
  expect drawn_joins(tab) == "1 0 2 2 2 1 1 1/1 1 0 0 1" and tab.is_visible("Held")
  expect tab.texts(css(".ribbon")).sorted() == ["AGE", "AGED", "EDIT", "SHE", "TEA"]

  tab.click("As it opened")
  expect picture(tab) == "{opening_ring} NOTMLR 7 []" and tab.is_visible("Would break")

  tab.click("Best ring")
  expect picture(tab) == "{gapes_ring} NOTMLR 7 [Tuuli Gudrun Astrid Ebba]"
  expect tab.is_visible(
    "A wall of 30. Gudrun swapped with Tuuli, and then Ebba swapped with Astrid."
  )
  expect tab.texts(css(".packs small")) == ["GAP, GAPE, GAPES"]
}

test "of two rings that are equally strong, the best is the one that was played" {
  ring = each(best_rings[1], tied_ring)
  tab = open_tab("/")
  stand_with(tab, gapes_ring)
  tab.click("Next wave")
  expect picture(tab) == "HEATEDINOPES TMLRGA 10 10 []"
  stand_with(tab, ring)
  expect read_journal(tab)[1] == "Wave 2 / held / 52 / 32, best 32"
  look_at(tab, 2)
  tab.click("Best ring")
  expect drawn_ring(tab) == ring
}

test "an ox that's swapped twice is named twice, and one that's back in its place isn't marked" {
  (place, marked, words) = each(
    (2, "EAHGEDITEPAS NOTMLR 7 [Einar Anouk Hilda]", "Hilda swapped with Anouk"),
    (0, "{opening_ring} NOTMLR 7 []", "Hilda swapped with Einar"),
  )
  tab = open_tab("/")
  swap(tab, 0, 1)
  swap(tab, 1, place)
  tab.click("Stand firm")
  tab.click("Let them come")
  look_at(tab, 1)
  expect picture(tab) == marked
  expect tab.has_text(css(".swaps"), "Hilda swapped with Einar, and then {words}.")
}

test "nothing can be moved while looking back, and the night is as it was left" {
  tab = open_tab("/")
  stand_with(tab, tea_ring)
  tab.click("Next wave")
  swap(tab, 0, 1)
  tab.click("G, Gudrun")
  saved = tab.stored(:local, "night")
  look_at(tab, 1)
  expect tab.count(css("#places :enabled, .strip :enabled, .ox.picked")) == 0
  tab.press("ctrl+z")
  expect drawn_ring(tab) == tea_ring
  if each(true, false) { tab.double_click("Back to the night") } else { tab.reload() }
  expect drawn_ring(tab) == "EHAGEDINOAPS" and tab.is_visible("1 swap left")
  expect tab.stored(:local, "night") == saved and tally(tab)[3] == "22"
}

test "a wave is drawn with the calves that it began with" {
  tab = open_tab("/")
  lose(tab)
  for wave in 1..=3 {
    look_at(tab, wave)
    expect tab.count(css(".calf.lost")) == wave - 1 and tab.is_visible("Broke")
    expect tab.is_visible("A wall of 14. No swaps.")
  }
}

test "the last wave is looked back at with its wolves, and the dawn comes back with the night" {
  set_time_limit(2m)
  tab = open_tab("/")
  stand_with_each(tab, best_rings)
  look_at(tab, 5)
  expect tab.texts(css(".stamp")) == ["LOOKING BACK"]
  expect tab.count(css(".wolf")) == 2 and tab.count(css("svg.dawn")) == 0
  tab.click("Back to the night")
  expect tab.count(css("svg.dawn")) == 1 and tab.count(css(".stamp")) == 0
  expect tab.is_visible("Dawn, and the wolves are gone") and tab.is_visible("377 points")
}

test "another tab's move leaves the look alone, and a new night in either tab ends it" {
  (tab, other) = (open_tab("/"), open_tab("/"))
  stand_with(tab, tea_ring)
  look_at(tab, 1)
  other.click("Next wave")
  swap(other, 0, 1)
  expect drawn_ring(tab) == tea_ring and tab.is_visible("Looking back at wave 1")
  starter = if each(true, false) { tab } else { other }
  starter.click("New night")
  starter.type("Night number", "26")
  starter.click("Begin")
  expect drawn_ring(tab) == opening_ring and tally(tab) == ["1 of 5", "3", "14", "0"]
}

test "practice leaves the night's swap, hint and score as they were" {
  tab = open_tab("/")
  stand_with(tab, tea_ring)
  tab.click("Next wave")
  tab.click("Hint (4)")
  swap(tab, 0, 1)
  (saved, hint) = (tab.stored(:local, "night"), tab.texts(css(".hint")))
  look_at(tab, 1)
  tab.press("ctrl+z")
  tab.click("Try again")
  expect tab.is_visible("Practice on wave 1") and tab.texts(css(".stamp")) == ["PRACTICE"]
  expect picture(tab) == "{opening_ring} NOTMLR 7 []" and tab.is_disabled("Undo")
  expect tab.texts(css(".turn button")) == ["Undo", "Stand firm", "Stop practising"]
  expect tab.count(css(".hint")) == 0
  swap(tab, 2, 3)
  swap(tab, 9, 10)
  tab.press("ctrl+z")
  tab.click("Stand firm")
  expect drawn_ring(tab) == "HEGAEDITEPAS" and tab.count(css("dialog, .calf.lost")) == 0
  expect tab.is_visible("The wolves broke through") and tab.texts(css(".packs em")) == ["Broke"]
  expect tab.is_visible("That would score 9 points: 0 for wolves and 9 for the wall.")
  expect tab.is_visible("GAP, GAPE and GAPES would have held.")
  expect tab.texts(css(".turn button")) == ["Try again", "Stop practising"]

  if each(true, false) { tab.click("Back to the night") } else { tab.reload() }
  expect drawn_ring(tab) == "EHAGEDINOAPS" and tab.is_visible("1 swap left")
  expect hint.size == 1 and tab.texts(css(".hint")) == hint and tab.is_visible("Show me (3)")
  expect tally(tab)[3] == "22" and tab.stored(:local, "night") == saved
}

test "a wave that broke can be held in practice, again and again, and still counts as broken" {
  tab = open_tab("/")
  lose(tab)
  look_at(tab, 2)
  for _ in 0..2 {
    tab.double_click("Try again")
    expect picture(tab) == "{opening_ring} NOTMLR 1 1 []" and tab.texts(css(".packs b")) == ["E–A"]
    make(tab, gapes_ring)
    swap(tab, 0, 1)
    expect drawn_ring(tab) == gapes_ring
    expect tab.is_visible("Both swaps are used. Undo one to try another.")
    tab.double_click("Stand firm")
    tab.press("ctrl+z")
    expect tab.is_visible("The ring held!") and drawn_ring(tab) == gapes_ring
    expect tab.is_visible("That would score 50 points: 20 for wolves and 30 for the wall.")
    expect tab.is_visible("No safe ring had a stronger wall. Well found!")
  }

  expect read_journal(tab)[1] == "Wave 2 / broke / 14 / 14, best 30"
  tab.click("Stop practising")
  expect drawn_ring(tab) == opening_ring and tab.is_visible("Looking back at wave 2")
  tab.click("Back to the night")
  expect tab.is_visible("42 points") and tab.is_visible("Your best is 42")
}

test "the keyboard alone can look back, practise and return" {
  tab = open_tab("/")
  stand_with(tab, tea_ring)
  tab.press_in("Journal", "enter")
  tab.press_in("Wave 1", "enter")
  for key in ["tab", "tab", "right"] { tab.press(key) }
  expect drawn_ring(tab) == gapes_ring
  tab.press_in("Try again", "enter")
  for key in ["p", "enter", "right", "enter"] { tab.press(key) }
  tab.press_in("Stand firm", "enter")
  expect tab.is_visible("The ring held!") and tab.is_focused("Try again")
  tab.press_in("Back to the night", "enter")
  expect tab.is_focused("Journal") and tab.is_visible("Next wave")
}

test "the keys for Undo don't reach the night from the journal" {
  tab = open_tab("/")
  stand_with(tab, tea_ring)
  tab.click("Next wave")
  swap(tab, 0, 1)
  tab.click("Journal")
  tab.click(css("dialog h2"))
  tab.press("ctrl+z")
  tab.press("escape")
  expect drawn_ring(tab) == "EHAGEDINOAPS"
}

test "on a narrow screen, all three views can be read whole and pressed" {
  tab = open_tab("/")
  tab.resize(280, 653)
  stand_with(tab, tea_ring)
  look_at(tab, 1)
  row = tab.bounding_box(css("[role=tablist]"))
  expect not tab.overflows_horizontally(css("[role=tablist], [role=tab]"))
  for (name, ring) in [
    ("As it opened", opening_ring),
    ("As played", tea_ring),
    ("Best ring", gapes_ring),
  ] {
    box = tab.bounding_box(name)
    expect row.x <= box.x and box.x + box.width <= row.x + row.width <= 280.0
    tab.click(name)
    expect drawn_ring(tab) == ring
  }
}
