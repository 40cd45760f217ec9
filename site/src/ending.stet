// The end of a night, whether it was won or lost.
import browser
import router
import widgets/toasts
import ./copying { Copier }
import ./focus
import ./game
import ./masthead
import ./once_button { OnceButton }
import ./phrases
import ./saving

fn play_again() {
  game.start(saving.tonight.season, saving.tonight.number)
  focus.move_to(focus.top_ox)
}

// Its button goes with the ending, so once the new night begins the focus can't return there.
fn choose_another() { masthead.open(:new_night(focus.top_ox)) }

pub view Ending() {
  // The result, once the browser has failed to copy it.
  var uncopied: Text? = none

  action copy_result() {
    skip if running

    path = router.url.cut('#').0.cut('?').0
    lines = phrases.to_share(saving.tonight, "{window.origin}{path}")
    if await Copier.write(lines) is :copied {
      toasts.show("Copied. Send it to a friend!", kind: :success)
    } else {
      toasts.show("This browser wouldn't copy it.", kind: :error)
      @uncopied = lines
      focus.move_to(:uncopied)
      Window.scroll_into_view(focus.id(:uncopied))
    }
  }

  <p>
    <strong>"{saving.tonight.score()} points"</strong>
    if saving.best_in(saving.tonight.season) is some(best) { <span>"Your best is {best}"</span> }
  </p>
  <ol aria-label="Points for each wave">
    for index, report in saving.tonight.reports key index {
      <li class.broken={not report.has_held()}>
        <b>"+{report.points()}"</b>
        <small>{phrases.held_or_broke(report.has_held())}</small>
      </li>
    }
  </ol>
  if @uncopied is some(lines) {
    <label>
      "Select these lines to copy them yourself"
      <textarea id={focus.id(:uncopied)} readonly rows="6" value={lines}></textarea>
    </label>
  }
  <div class="row">
    <OnceButton on.press={play_again()}>"Replay"</OnceButton>
    <button on.click={copy_result()}>"Copy result"</button>
    <OnceButton id={focus.id(:another_night)} class="primary" on.press={choose_another()}>
      "Another night"
    </OnceButton>
  </div>
}
