import test_tabs { BrowserTab, css, open_tab }
import ./testing/night_26 { best_rings, opening_ring, tea_ring, won_link }
import ./testing/playing {
  copy_result, hold_waves, look_at, lose, read_journal, stand_with, stand_with_each, swap,
}
import ./testing/reading { drawn_ring, journal_rows, tally }
import ./testing/saves { open_at, open_saved }

with test_tabs

const won = "/#{won_link}"
const warning = "This gives up the night that you're playing."
const unreadable = "That link couldn't be read."

fn card(tab: BrowserTab) -> Text {
  tab.texts(css(".invitation :is(h2, .squares, strong, button)")).join(" / ")
}

fn all_saved(tab: BrowserTab) -> List<Text?> {
  [tab.stored(:local, "night"), tab.stored(:local, "records")]
}

test "a link gives a friend the squares, the score and every ring, and saves nothing" {
  set_time_limit(2m)
  sender = open_tab("/?from=somewhere")
  stand_with_each(sender, best_rings)
  (result, address) = copy_result(sender)
  expect result == "The Musk Ox Ring: First Frost, night 26\n🟩🟩🟩🟩🟩 377 points"
  expect address.starts_with("/#") and address.size <= 200

  tab = open_tab(address, browser: "friend")
  expect card(tab)
    == "First Frost · night 26 / 🟩🟩🟩🟩🟩 / 377 points / Play this night / See how it went / Not now"
  expect tab.count(css(".ox, .strip, #places")) == 0 and not tab.is_visible(warning)
  tab.click("See how it went")
  expect tab.is_visible("A friend's journal") and journal_rows(tab) == read_journal(sender)
  expect tab.texts(css("dialog td:nth-child(3)")) == ["40", "52", "44", "47", "44"]
  tab.click("Close")
  tab.click("See how it went")
  for wave, ring in best_rings {
    if wave == 0 { tab.click("Wave 1") } else { look_at(tab, wave + 1) }
    expect drawn_ring(tab) == ring and tab.is_visible("Looking back at a friend's wave {wave + 1}")
  }

  tab.click("Try again")
  stand_with(tab, best_rings[4])
  expect tab.is_visible("Practice on a friend's wave 5") and tab.is_visible("The ring held!")
  tab.click("Back to the night")
  expect read_journal(tab).is_empty() and all_saved(tab) == [none, none]
  tab.reload()
  expect card(tab) == "" and tally(tab) == ["1 of 5", "3", "14", "0"]
}

test "a lost night's link has its red squares" {
  sender = open_tab("/")
  lose(sender)
  tab = open_tab(copy_result(sender).1, browser: "friend")
  expect card(tab).starts_with("First Frost · night 26 / 🟥🟥🟥 / 42 points / ")
}

test "a card names its squares for a screen reader, and its journal has each wall" {
  tab = open_tab("/#autumn-26-dhikzdjhjzz-042e6068")
  expect card(tab).starts_with("First Frost · night 26 / 🟩🟩🟥🟥 / 128 points / ")
  expect tab.name_of(css(".squares")) == "held, held, broke, broke"
  tab.click("See how it went")
  expect tab.texts(css("dialog td:nth-child(4)"))
    == ["30, best 30", "32, best 32", "18, best 24", "18, best 22"]
}

// A tab that's in wave 2 of Deep Winter, with one swap standing.
fn open_in_winter() -> BrowserTab {
  tab = open_at(Night(:winter, 7))
  _ = hold_waves(tab, Night(:winter, 7), 1)
  swap(tab, 0, 1)
  tab
}

test "Not now keeps my night, and Play this night replaces it, and neither card comes back" {
  tab = open_in_winter()
  saved = all_saved(tab)
  tab.visit(won)
  expect tab.is_visible(warning)
  tab.press("ctrl+z")
  tab.press_in("Not now", "enter")
  expect tally(tab)[0] == "2 of 8" and all_saved(tab) == saved and tab.is_focused("Journal")
  tab.reload()
  expect card(tab) == "" and tally(tab)[0] == "2 of 8" and tab.is_visible("1 swap left")

  tab.visit(won)
  tab.press_in("Play this night", "enter")
  expect tab.is_focused("H, Hilda") and tab.is_visible("Hint (4)")
  expect drawn_ring(tab) == opening_ring and tally(tab) == ["1 of 5", "3", "14", "0"]
  expect read_journal(tab).is_empty()
  swap(tab, 9, 10)
  tab.reload()
  expect card(tab) == "" and drawn_ring(tab) == tea_ring
}

test "a friend's wave has its own season's calves, and leads back to the card" {
  tab = open_in_winter()
  saved = all_saved(tab)
  tab.visit(won)
  tab.click("See how it went")
  tab.click("Wave 2")
  expect tab.count(css(".calf")) == 3 and tab.is_visible("First Frost · night 26")

  // A move in another tab changes my night, and not the friend's.
  other = open_tab("/")
  swap(other, 2, 3)
  other.click("Undo")
  expect drawn_ring(tab) == best_rings[1]
  if each(true, false) { tab.double_click("Back to the card") } else { tab.reload() }
  expect tab.is_visible("377 points") and all_saved(tab) == saved
}

test "a link that's opened over a dialog or a look takes its place" {
  tab = open_in_winter()
  saved = all_saved(tab)
  match each(0..3) {
    0 => tab.click("Journal")
    1 => tab.click("Stand firm")
    else => look_at(tab, 1)
  }

  expect tab.count(css("dialog, .banner")) == 1
  tab.visit(won)
  expect tab.count(css("dialog, .banner, .ox")) == 0 and tab.is_visible("377 points")
  expect all_saved(tab) == saved
}

test "a link that can't be read says so until the next move, and shows my night as it was" {
  set_time_limit(2m)
  tab = open_in_winter()
  (saved, ring) = (all_saved(tab), drawn_ring(tab))
  cut = [1, 2, 3].map(count => "{won[..won.size - count]}")
  for address in cut + ["/#autumn-0-play", "/#autumn-26-dhikzdhdj-cbc9e927", "/#%E0%A4%A"] {
    tab.visit(address)
    expect tab.is_visible(unreadable) and card(tab) == ""
    expect drawn_ring(tab) == ring and all_saved(tab) == saved
  }

  tab.click("Undo")
  expect not tab.is_visible(unreadable) and tab.address() == "/" and tab.is_visible("2 swaps left")
}

test "an older save's link offers the night, and has no result" {
  sender = open_saved(saves.before_journal)
  stand_with_each(sender, best_rings[2..])
  (result, address) = copy_result(sender)
  expect result.ends_with("🟩🟩🟩🟩🟩 377 points")
  tab = open_tab(address, browser: "friend")
  expect card(tab) == "First Frost · night 26 / Play this night / Not now"
  tab.click("Play this night")
  expect drawn_ring(tab) == opening_ring
}
