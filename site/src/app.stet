import widgets/dialog
import widgets/shortcuts
import widgets/toasts
import ./game
import ./masthead { Masthead }
import ./panel { Tally, Turn }
import ./places { Places }
import ./scene { Scene }
import ./sky { Sky }
import ./strip { Strip }

// The sky hints at morning as the waves pass, but the sun only rises on a herd that held out.
live dawn = if game.tonight.stage() == :dawn {
  1.0
} else {
  0.4 * F64(game.tonight.wave_number() - 1) / F64(game.tonight.season.waves)
}

type Shortcut = undo | put_back

const commands: List<shortcuts.Command<Shortcut>> = [
  shortcuts.Command { id: Shortcut.undo, label: "Undo a swap", keys: "mod+z" },
  shortcuts.Command { id: Shortcut.put_back, label: "Put an ox back", keys: "escape" },
]

var listener = shortcuts.Listener()

fn press(event: KeyEvent) {
  shortcut = @listener.press(event, commands) else return
  match shortcut {
    :undo => game.play(:undo)
    :put_back => game.put_back()
  }
}

view Page() {
  <main class="dark" on.keydown={press(event)}>
    <Sky dawn={@dawn}/>
    <header><Masthead/></header>
    <div class="field"><Scene/><Places/></div>
    <div class="side"><Tally/><Turn/><Strip/></div>
    <dialog.ConfirmDialog/>
    <toasts.ToastList/>
  </main>
}
