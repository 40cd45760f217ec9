import test_tabs { css, open_tab }
import ./testing/night_26 { best_rings, tea_ring }
import ./testing/playing { look_at, lose, read_journal, stand_with }
import ./testing/reading { drawn_ring, journal_rows }
import ./testing/saves { open_saved }

with test_tabs

test "the journal lists only the waves that have charged, and survives a reload" {
  tab = open_tab("/")
  tab.click("Journal")
  expect journal_rows(tab).is_empty()
  expect tab.is_visible("No wave has charged yet, so there's nothing to look back at.")
  tab.click("Close")
  stand_with(tab, tea_ring)
  listed: List<Text> = ["Wave 1 / held / 22 / 12, best 30"]
  expect read_journal(tab) == listed
  tab.click("Next wave")
  expect read_journal(tab) == listed
  tab.reload()
  expect read_journal(tab) == listed
}

test "a lost night is listed to its last wave, and a new night empties the journal" {
  tab = open_tab("/")
  lose(tab)
  expect read_journal(tab)[..2]
    == ["Wave 1 / broke / 14 / 14, best 30", "Wave 2 / broke / 14 / 14, best 30"]
  expect read_journal(tab).size == 3
  tab.click("Replay")
  expect read_journal(tab).is_empty()
}

test "an older save's waves are listed as not recorded, and later ones are recorded" {
  tab = open_saved(saves.before_journal)
  expect drawn_ring(tab) == "HEAPEDITONTM" and tab.count(css("p.warning")) == 0
  older: List<Text> = ["Wave 1 / held / 40 / Not recorded", "Wave 2 / held / 52 / Not recorded"]
  tab.click("Journal")
  expect journal_rows(tab) == older and tab.is_disabled("Wave 1") and tab.is_disabled("Wave 2")
  tab.click("Close")
  stand_with(tab, best_rings[2])
  tab.click("Next wave")
  expect read_journal(tab) == older + ["Wave 3 / held / 44 / 24, best 24"]
  look_at(tab, 3)
  expect drawn_ring(tab) == best_rings[2]
}
