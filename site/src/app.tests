import test_tabs { css, open_tab }

with test_tabs

// The first night's ring reads HEAGEDITEPAS, and its wolf waits between the T and the E.
test "the first screen shows the words, the strength of each join, and the wolf" {
  tab = open_tab("/")
  expect tab.texts(css(".ribbon")).sorted() == ["AGE", "AGED", "ASH", "EDIT", "PAS", "SHE"]
  expect tab.texts(css(".join")).join(" ") == "1 0 2 2 2 1 1 0/1 0 1 2 2"
  expect tab.attribute(css(".wolf"), "data-join") == "7"
  expect tab.count(css(".ox")) == 18 and tab.count(css(".ox.resting")) == 6
}
