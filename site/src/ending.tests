import sim
import test_tabs { becomes_true, css, open_tab, wait }
import ./night { Night }
import ./testing/night_26 { lost_link, lost_night, won_night }
import ./testing/nights { play_on }
import ./testing/playing { look_at, lose }
import ./testing/saves { open_at, save_behind }

// A browser that takes this long to refuse.
type Refusing { after: Duration = 0s }

Refusing is Copier {
  fn write(self, _text: Str) -> Copier.write {
    Sim.delay(@after.ms())
    :refused
  }
}

with test_tabs, Copier = Refusing {}

const message = "This browser wouldn't copy it."
const lines = "Select these lines to copy them yourself"

test "a result that the browser won't copy is shown, until the night is replayed" {
  tab = open_tab("/")
  lose(tab)
  tab.click("Copy result")
  expect tab.is_visible(message) and tab.is_visible(lines)
  [title, score, address] = tab.value(lines).lines() else panic("there aren't three lines")
  expect title == "The Musk Ox Ring: First Frost, night 26" and score == "🟥🟥🟥 42 points"
  expect address.starts_with("http") and address.ends_with("/#{lost_link}")
  tab.click("Replay")
  expect not tab.is_visible(lines)
  lose(tab)
  expect tab.is_visible("Copy result") and not tab.is_visible(lines)
}

test "whatever the browser answers, the result is either copied or shown" {
  set_time_limit(2m)
  tab = open_at(each(won_night(), lost_night()))
  answer: Copier.write = each(:copied, :refused, :timed_out, :canceled, :malformed)
  Copier.write.answer_next(answer)
  tab.click("Copy result")
  expect becomes_true(10s, () => tab.is_visible(message)) == (answer != :copied)
  wait(1m)
  expect tab.is_visible(lines) == (answer != :copied)
  if answer != :copied { expect tab.value(lines) == Copier.write.calls[0].args.text }
}

test "a browser that never answers is given up on" with Copier = Refusing { after: 24h } {
  tab = open_at(lost_night())
  tab.click("Copy result")
  expect not tab.is_visible(message)
  expect becomes_true(10s, () => tab.is_visible(message)) and tab.is_visible(lines)
}

test "the lines stay through a dialog, and through a later copy that works" {
  tab = open_at(lost_night())
  tab.press_in("Copy result", "enter")
  expect tab.is_focused(lines)
  tab.click("Another night")
  tab.click("Cancel")
  Copier.write.answer_next(:copied)
  tab.click("Copy result")
  expect tab.is_visible("Copied. Send it to a friend!") and tab.is_visible(lines)
}

test "the lines go with a reload, a look back, or another tab's finished night" {
  tab = open_at(lost_night())
  tab.click("Copy result")
  expect tab.is_visible(lines)
  match each(0..3) {
    0 => tab.reload()
    1 => {
      look_at(tab, 1)
      tab.click("Back to the night")
    }
    else => save_behind(tab, won_night())
  }

  expect tab.is_visible("Copy result") and not tab.is_visible(lines)
}

test "a long night's lines come into view on a phone, and the message doesn't cover them" {
  set_time_limit(2m)
  tab = open_at(play_on(Night(:polar, 7)))
  tab.resize(280, 568)
  tab.click("Copy result")
  wait(1s)
  box = tab.bounding_box(lines)
  expect box.x >= 0.0 and box.x + box.width <= 280.0 and not tab.overflows_horizontally(lines)
  expect box.y >= 0.0 and box.y + box.height <= tab.bounding_box(css(".toast")).y
}

test "a refusal that comes after Replay leaves no lines for the next ending"
    with Copier = Refusing { after: 3s } {
  tab = open_at(lost_night())
  tab.click("Copy result")
  tab.click("Replay")
  expect becomes_true(10s, () => tab.is_visible(message))
  lose(tab)
  expect tab.is_visible("Copy result") and not tab.is_visible(lines)
}
