import test_tabs { css, open_tab }
import ./playing { lose }

with test_tabs

test "after Replay, and after Another night, the ox at the top has the focus and isn't picked" {
  tab = open_tab("/")
  lose(tab)
  tab.press_in("Replay", "enter")
  expect tab.is_focused("H, Hilda") and tab.count(css(".ox.picked")) == 0
  lose(tab)
  tab.press_in("Another night", "enter")
  tab.press_in("First Frost", "space")
  tab.type("Night number", "59462")
  tab.press_in(each("Begin", "Night number"), "enter")
  expect tab.is_focused("M, Malik") and tab.is_focused(css("#place-0"))
  expect tab.count(css(".ox.picked")) == 0
}
