// The end of a night, whether it was won or lost.
import ./game

pub view Ending() {
  <ol aria-label="Points for each wave">
    for index, report in game.tonight.reports key index {
      <li class.broken={report.broken > 0}>
        <b>"+{report.points()}"</b>
        <small>
          if report.broken > 0 { "broke" } else { "held" }
        </small>
      </li>
    }
  </ol>
  <div class="row">
    <button
      id="go-on"
      on.click={if event.click_count < 2 { game.start(game.tonight.season, game.tonight.number) }}
    >
      "Replay"
    </button>
  </div>
}
