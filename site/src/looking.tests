import test_tabs { BrowserTab, css, open_tab }
import ./playing { drawn_joins, drawn_ring, look_at, lose, read_journal, stand_with, swap, tally }

with test_tabs

// The ring, those who are resting, where the wolves are, and the names of the marked oxen.
fn picture(tab: BrowserTab) -> Text {
  resting = List.filled_by(6, at => tab.texts(css(".ox[data-index='{12 + at}']")).join(""))
  labels = List.filled_by(12, place => tab.name_of(css("#place-{place}")))
  marked = labels.filter_map(label => label.strip_suffix(", moved").map(it => "{it[3..]}"))
  expect tab.texts(css(".ox.moved")).sorted() == marked.map(name => "{name[..1]}").sorted()
  expect tab.count(css(".strip .moved")) == marked.size
  wolves = List.filled_by(12, join => "{join} ".repeat(tab.count(css(".wolf[data-join='{join}']"))))
  "{drawn_ring(tab)} {resting.join("")} {wolves.join("")}[{marked.join(" ")}]"
}

test "a wave is drawn as it was played, as it opened and with its best ring" {
  tab = open_tab("/")
  stand_with(tab, "HEAGEDITEAPS")
  tab.click("Next wave")
  if each(false, true) { tab.reload() }
  look_at(tab, 1)
  expect tab.is_focused(css("h2", text: "Looking back at wave 1")) and tab.count(css(".tally")) == 0
  expect picture(tab) == "HEAGEDITEAPS NOTMLR 7 [Astrid Pipaluk]"
  expect tab.is_visible("A wall of 12. Pipaluk swapped with Astrid.")
  expect drawn_joins(tab) == "1 0 2 2 2 1 1 1/1 1 0 0 1" and tab.is_visible("Held")
  expect tab.texts(css(".ribbon")).sorted() == ["AGE", "AGED", "EDIT", "SHE", "TEA"]

  tab.click("As it opened")
  expect picture(tab) == "HEAGEDITEPAS NOTMLR 7 []" and tab.is_visible("Would break")

  tab.click("Best ring")
  expect picture(tab) == "HEATEDIGAPES NOTMLR 7 [Tuuli Gudrun Astrid Ebba]"
  expect tab.is_visible(
    "A wall of 30. Gudrun swapped with Tuuli, and then Ebba swapped with Astrid."
  )
  expect tab.texts(css(".packs small")) == ["GAP, GAPE, GAPES"]
}

test "of two rings that are equally strong, the best is the one that was played" {
  ring = each("HEAPEDITONES", "HEATEDOPINES")
  tab = open_tab("/")
  stand_with(tab, "HEATEDIGAPES")
  tab.click("Next wave")
  expect picture(tab) == "HEATEDINOPES TMLRGA 10 10 []"
  stand_with(tab, ring)
  expect read_journal(tab)[1] == "Wave 2 / held / 52 / 32, best 32"
  look_at(tab, 2)
  tab.click("Best ring")
  expect drawn_ring(tab) == ring
}

test "an ox that's swapped twice is named twice, and one that's back in its place isn't marked" {
  (place, marked, words) = each(
    (2, "EAHGEDITEPAS NOTMLR 7 [Einar Anouk Hilda]", "Hilda swapped with Anouk"),
    (0, "HEAGEDITEPAS NOTMLR 7 []", "Hilda swapped with Einar"),
  )
  tab = open_tab("/")
  swap(tab, 0, 1)
  swap(tab, 1, place)
  tab.click("Stand firm")
  tab.click("Let them come")
  look_at(tab, 1)
  expect picture(tab) == marked
  expect tab.has_text(css(".swaps"), "Hilda swapped with Einar, and then {words}.")
}

test "nothing can be moved while looking back, and the night is as it was left" {
  tab = open_tab("/")
  stand_with(tab, "HEAGEDITEAPS")
  tab.click("Next wave")
  swap(tab, 0, 1)
  tab.click("G, Gudrun")
  saved = tab.stored(:local, "night")
  look_at(tab, 1)
  expect tab.count(css("#places :enabled, .strip :enabled, .ox.picked")) == 0
  tab.press("ctrl+z")
  expect drawn_ring(tab) == "HEAGEDITEAPS"
  if each(true, false) { tab.double_click("Back to the night") } else { tab.reload() }
  expect drawn_ring(tab) == "EHAGEDINOAPS" and tab.is_visible("1 swap left")
  expect tab.stored(:local, "night") == saved and tally(tab)[3] == "22"
}

test "a wave is drawn with the calves that it began with" {
  tab = open_tab("/")
  lose(tab)
  for wave in 1..=3 {
    look_at(tab, wave)
    expect tab.count(css(".calf.lost")) == wave - 1 and tab.is_visible("Broke")
    expect tab.is_visible("A wall of 14. No swaps.")
  }
}

test "another tab's move leaves the look alone, and a new night in either tab ends it" {
  (tab, other) = (open_tab("/"), open_tab("/"))
  stand_with(tab, "HEAGEDITEAPS")
  look_at(tab, 1)
  other.click("Next wave")
  swap(other, 0, 1)
  expect drawn_ring(tab) == "HEAGEDITEAPS" and tab.is_visible("Looking back at wave 1")
  starter = if each(true, false) { tab } else { other }
  starter.click("New night")
  starter.type("Night number", "26")
  starter.click("Begin")
  expect drawn_ring(tab) == "HEAGEDITEPAS" and tally(tab) == ["1 of 5", "3", "14", "0"]
}
