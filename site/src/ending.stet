// The end of a night, whether it was won or lost.
import browser
import router
import widgets/toasts
import ./copying { Copier }
import ./game
import ./masthead
import ./phrases

fn replay() { game.start(game.tonight.season, game.tonight.number) }

action copy_result() {
  skip if running

  path = router.url.cut('#').0.cut('?').0
  if await Copier.write(phrases.to_share(game.tonight, "{window.origin}{path}")) is :copied {
    toasts.show("Copied. Send it to a friend!", kind: :success)
  } else {
    toasts.show("This browser wouldn't copy it.", kind: :error)
  }
}

pub view Ending() {
  <p>
    <strong>"{game.tonight.score()} points"</strong>
    if game.best_in(game.tonight.season) is some(best) { <span>"Your best is {best}"</span> }
  </p>
  <ol aria-label="Points for each wave">
    for index, report in game.tonight.reports key index {
      <li class.broken={report.broken > 0}>
        <b>"+{report.points()}"</b>
        <small>
          if report.broken > 0 { "broke" } else { "held" }
        </small>
      </li>
    }
  </ol>
  <div class="row">
    <button on.click={if event.click_count < 2 { replay() }}>
      "Replay"
    </button>
    <button on.click={copy_result()}>"Copy result"</button>
    <button
      id="go-on"
      class="primary"
      on.click={if event.click_count < 2 { masthead.open(:new_night) }}
    >
      "Another night"
    </button>
  </div>
}
