import test_tabs { css, open_tab }
import ./testing/night_26 { gapes_ring }
import ./testing/playing { look_at, lose, stand_with }
import ./testing/reading { drawn_ring }
import ./testing/screens { open_screen, screens }

with test_tabs

test "after Replay, and after Another night, the ox at the top has the focus and isn't picked" {
  tab = open_tab("/")
  lose(tab)
  tab.press_in("Replay", "enter")
  expect tab.is_focused("H, Hilda") and tab.count(css(".ox.picked")) == 0
  lose(tab)
  tab.press_in("Another night", "enter")
  tab.press_in("First Frost", "space")
  tab.type("Night number", "59462")
  tab.press_in(each("Begin", "Night number"), "enter")
  expect tab.is_focused("M, Malik") and tab.is_focused(css("#place-0"))
  expect tab.count(css(".ox.picked")) == 0
}

test "after Next wave, the ox at the top has the focus" {
  tab = open_tab("/")
  stand_with(tab, gapes_ring)
  tab.press_in("Next wave", "enter")
  expect drawn_ring(tab) == "HEATEDINOPES" and tab.is_focused("H, Hilda")
}

test "practice begins at the ox at the top, and ends at the heading of the wave as it was played" {
  tab = open_tab("/")
  stand_with(tab, gapes_ring)
  look_at(tab, 1)
  tab.click("Best ring")
  expect tab.texts(css(".packs :is(b, em)")) == ["G–A", "Would hold"]
  tab.press_in("Try again", "enter")
  expect tab.is_focused("H, Hilda")
  tab.press_in("Stop practising", "enter")
  expect tab.texts(css("[role=tab][aria-selected=true]")) == ["As played"]
  expect tab.is_focused(css("h2", text: "Looking back at wave 1"))
}

test "after New night, the focus goes back to that button" {
  tab = open_screen(("/", ["New night", "Begin"]))
  expect tab.is_focused("New night")
}

// The two Take back buttons read alike, and swap_list.tests follows their focus.
test "whichever button is pressed by keyboard, something still has the focus" {
  set_time_limit(2m)
  screen = each(screens())
  first = open_screen(screen)
  buttons = if first.count(css("dialog")) > 0 {
    "dialog button:enabled"
  } else {
    ":is(.standing, .turn, .invitation) button:enabled:not(.made *)"
  }

  var lost_by = List<Text>()
  for label in first.texts(css(buttons)) {
    // Each has a browser of its own, so that it starts with nothing saved.
    tab = open_screen(screen, browser: label)
    tab.press_in(css(buttons, text: label), "enter")
    if tab.count(css(":focus:not(body, :disabled)")) != 1 { lost_by.push(label) }
    tab.close()
  }

  expect lost_by == []
}
