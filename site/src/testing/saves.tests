// What earlier versions of the page saved, and the ways to put a save in a tab.
import json
import test_tabs { BrowserTab, open_blank_tab }
import ../night { Night }

// The first version of the page saved these, during night 26 of First Frost.
pub const planning: Str = embed "old_saves/planning.json"
pub const charged: Str = embed "old_saves/charged.json"
pub const first_dawn: Str = embed "old_saves/dawn.json"

// The page saved these in wave 1 of First Frost, when the list had 3,322 words.
pub const start_of_21: Str = embed "old_saves/night_21.json"
pub const start_of_26: Str = embed "old_saves/night_26.json"

// The ring is IMARTOPGENSL, with one wolf between the G and the E.
pub const start_of_92: Str = embed "old_saves/night_92.json"

// The last page without a journal saved this in wave 3 of night 26, after two waves that held.
pub const before_journal: Str = embed "old_saves/before_journal.json"

// The eighth wave of a night whose first seven all held, for 315 points.
pub const three_packs: Str = embed "old_saves/three_packs.json"

// Opens the page in a browser that has these saved already.
pub fn open_saved(night: Str?, records: Str? = none) -> BrowserTab {
  tab = open_blank_tab()
  tab.store(:local, "night", night)
  tab.store(:local, "records", records)
  tab.visit("/")
  tab
}

pub fn open_at(night: Night) -> BrowserTab { open_saved(json.encode(night)) }

// The open page hears of this as it would of a move in another tab.
pub fn save_behind(tab: BrowserTab, night: Night) { tab.store(:local, "night", json.encode(night)) }
