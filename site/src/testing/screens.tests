// The page's screens, for the tests that ask the same of several.
import test_tabs { BrowserTab, open_tab }
import ./night_26 { lost_link, tea_ring }
import ./playing { look_at, stand_with }

// One of each thing that the page can show: an address, and the buttons to press from there.
pub fn screens() -> List<(Text, List<Text>)> {
  link = "/#{lost_link}"
  hinted: List<Text> = ["Hint (4)", "Show me (3)"]
  broken: List<Text> = ["Stand firm", "Let them come"]
  lost = broken + ["Next wave"] + broken + ["Next wave"] + broken
  looking = broken + ["Journal", "Wave 1"]
  [
    ("/", []),
    ("/", ["Rules"]),
    ("/", ["Words"]),
    ("/", ["New night"]),
    ("/", ["Stand firm"]),
    ("/", hinted),
    ("/", hinted + ["Undo"]),
    ("/", hinted + ["Stand firm", "Next wave", "Hint (2)"] + broken + ["Next wave"]),
    ("/", broken),
    ("/", broken + ["Journal"]),
    ("/", looking),
    ("/", looking + ["Try again"]),
    ("/", looking + ["Try again", "Stand firm"]),
    ("/", lost),
    ("/", lost + ["Another night"]),
    (link, []),
    (link, ["New night"]),
    (link, ["See how it went"]),
    (link, ["See how it went", "Wave 1"]),
  ]
}

pub fn open_screen(screen: (Text, List<Text>), browser: Str = "tab") -> BrowserTab {
  tab = open_tab(screen.0, browser: browser)
  for button in screen.1 { tab.press_in(button, "enter") }
  tab
}

// Wave 1 of the first night as it opens, either in the night itself or in practice.
pub fn open_to_plan(is_practice: Bool) -> BrowserTab {
  tab = open_tab("/")
  if is_practice {
    stand_with(tab, tea_ring)
    look_at(tab, 1)
    tab.click("Try again")
  }

  tab
}
