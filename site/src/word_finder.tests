import test_tabs { css, open_tab }

test "the finder says whether a word counts, and lists those that contain it" with test_tabs {
  tab = open_tab("/")
  tab.click("Words")
  expect tab.count(css("dialog li")) == 300
  tab.type("Letters", " herd ")
  expect tab.is_visible("HERD counts. 5 words with HERD.")
  expect tab.texts(css("dialog li")) == ["HERD", "HERDS", "HERDING", "GOATHERD", "GOATHERDS"]
  tab.type("Letters", "wolf")
  expect tab.is_visible("WOLF isn't listed. 0 words with WOLF.")
}

test "SAME counts, and TLS doesn't" with test_tabs {
  tab = open_tab("/")
  tab.click("Words")
  tab.type("Letters", "SAME")
  expect tab.texts(css("dialog [role=status]")) == ["SAME counts. 1 word with SAME."]
  tab.type("Letters", "TLS")
  expect tab.texts(css("dialog [role=status]")) == ["TLS isn't listed. 0 words with TLS."]
}

test "the finder counts all the words, though it lists only the shortest" with test_tabs {
  tab = open_tab("/")
  tab.click("Words")
  expect tab.is_visible("5,550 words, of which these are the shortest 300.")
  tab.type("Letters", "te")
  expect tab.is_visible("975 words with TE, of which these are the shortest 300.")
}
