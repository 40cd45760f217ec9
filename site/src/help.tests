import test_tabs { css, open_tab }
import ./wall
import ./words

test "the example in the help is what the rules would give" with test_tabs {
  tab = open_tab("/")
  tab.click("Rules")
  strengths = wall.strengths(words.listed, "HEATDGLMNPRI".bytes)
  expect tab.texts(css("dialog circle + text[x]")) == strengths[..3].map(it => "{it}")
  expect tab.has_text(css("dialog"), "The journal keeps each wave")
  expect tab.has_text(css("dialog"), "Take back either swap")
  tab.click("Back to the herd")
  expect tab.count(css("dialog")) == 0
}
