import test_tabs { css, open_tab }
import ./testing/night_26 { tea_ring }
import ./testing/reading { drawn_ring }

expect first_place([Pack { join: 11, wolves: 1 }, Pack { join: 1, wolves: 1 }]) == 7

test "the strip has the wolf in the middle, lists the words, and swaps oxen too" with test_tabs {
  tab = open_tab("/")
  expect tab.texts(css(".strip > *")).join("") == "AGEDIT1EPASHE"
  tab.click(css(".strip button", text: "P"))
  tab.click(css("#place-10"))
  expect tab.texts(css(".strip > *")).join("") == "AGEDIT1EAPSHE"
  expect tab.texts(css(".strip + ul li")) == ["AGE", "AGED", "EDIT", "TEA", "SHE"]
  expect drawn_ring(tab) == tea_ring and tab.count(css(".threat.held")) == 1
}
