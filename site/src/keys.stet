// The shortcuts that work anywhere on the page.
import widgets/shortcuts { Command }
import ./game
import ./hand

pub type Shortcut = undo | put_back

pub const commands: List<Command<Shortcut>> = [
  Command { id: Shortcut.undo, label: "Undo a swap", keys: "mod+z" },
  Command { id: Shortcut.put_back, label: "Put an ox back", keys: "escape" },
]

var listener = shortcuts.Listener()

pub fn press(event: KeyEvent) {
  shortcut = @listener.press(event, commands) else return
  match shortcut {
    :undo => game.play(:undo)
    :put_back => hand.put_back()
  }
}
