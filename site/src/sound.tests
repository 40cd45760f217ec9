import test_tabs { open_tab }
import ./testing/playing { swap }

test "sound is off at first, the game plays with it on, and the choice is kept" with test_tabs {
  tab = open_tab("/")
  expect tab.attribute("Sound", "aria-pressed") == "false"
  tab.click("Sound")
  swap(tab, 9, 10)
  tab.click("Stand firm")
  expect tab.is_visible("The ring held!") and tab.is_focused("Next wave")
  tab.reload()
  expect tab.attribute("Sound", "aria-pressed") == "true"
}
