// The dialog that lists a night's waves.
import extra/data_table
import widgets/dialog
import ./focus
import ./journal { Entry }
import ./phrases
import ./screen

// The table's code is large, so it's fetched once the page has opened.
pub lazy view JournalSheet(on.close) {
  live title = if screen.is_friends { "A friend's journal" } else { "Your journal" }
  live columns = [
    data_table.column("wave", "Wave", has_data: false),
    data_table.column("has_held", "Ring", sortable: false),
    data_table.column("points", "Points", sortable: false),
    data_table.column("wall", "Wall", sortable: false),
  ]
  live waves =
    data_table.table(journal.entries(screen.journal_night), it => "{it.number}", @columns)

  fn choose(number: Int) {
    screen.look_at(number)
    on.close()
    focus.move_to(:banner)
  }

  <dialog.Dialog aria-label={@title} on.close={on.close()}>
    <div class="stack">
      <h2 tabindex="-1" autofocus>{@title}</h2>
      if @waves.records.is_empty() {
        <p>"No wave has charged yet, so there's nothing to look back at."</p>
      } else {
        <p class="muted">"Choose a wave to see its rings, or to try it again."</p>
        <data_table.Table table={@waves} label="Waves" cards={false}>
          view cell(entry, field) {
            <Cell entry={entry} field={field} on.choose={choose(entry.number)}/>
          }
        </data_table.Table>
      }
      <button on.click={on.close()}>"Close"</button>
    </div>
  </dialog.Dialog>
}

view Cell(entry: Entry, field: Str, on.choose) {
  match field {
    "wave" => <button class="small" disabled={entry.best_wall is none} on.click={on.choose()}>
      "Wave {entry.number}"
    </button>
    "has_held" => <b class.held={entry.has_held}>{phrases.held_or_broke(entry.has_held)}</b>
    "points" => "{entry.points}"
    else => if entry.best_wall is some(best) { "{entry.wall}, best {best}" } else { "Not recorded" }
  }
}
