import test_tabs { open_tab }
import ./playing { lose }

type FakeCopier {}

FakeCopier is Copier {
  fn write(self, _text: Str) -> Copier.write { :refused }
}

with test_tabs, Copier = FakeCopier {}

const message = "This browser wouldn't copy it."
const lines = "Select these lines to copy them yourself"

test "a result that the browser won't copy is shown, until the night is replayed" {
  tab = open_tab("/")
  lose(tab)
  tab.click("Copy result")
  expect tab.is_visible(message) and tab.is_visible(lines)
  [title, score, address] = tab.value(lines).lines() else panic("there aren't three lines")
  expect title == "The Musk Ox Ring: First Frost, night 26" and score == "🟥🟥🟥 42 points"
  expect address.starts_with("http") and address.ends_with("/#autumn-26-zz-17b5799f")
  tab.click("Replay")
  expect not tab.is_visible(lines)
  lose(tab)
  expect tab.is_visible("Copy result") and not tab.is_visible(lines)
}
