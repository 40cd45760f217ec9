// The dialog that starts a night.
import widgets/dialog
import ./game
import ./night { NightNumber, Season, last_number }
import ./saving

pub view NewNight(on.close, on.begin) {
  var season = saving.tonight.season
  var number: NightNumber? = none

  fn begin() {
    game.start(@season, @number else (1 + Random.below(last_number)))
    on.close()
    on.begin()
  }

  <dialog.Dialog aria-label="Choose a night" on.close={on.close()}>
    <h2>"Choose a night"</h2>
    <form on.submit={begin()}>
      <div class="seasons" role="radiogroup" aria-label="Season">
        for choice in Season.all key choice {
          <label>
            <input
              type="radio"
              name="season"
              aria-label={choice.title}
              checked={@season == choice}
              on.change={@season = choice}
            />
            <span>
              <b>{choice.title}</b>
              <small>"{choice.waves} waves, {choice.calves} calves, {choice.hints} hints"</small>
            </span>
            if saving.best_in(choice) is some(best) { <span class="badge">"Best {best}"</span> }
          </label>
        }
      </div>
      if saving.are_scores_unreadable {
        <p class="warning">"Your best scores couldn't be read."</p>
      }
      <label>
        "Night number"
        <input
          inputmode="numeric"
          aria-label="Night number"
          placeholder="Leave blank for a surprise"
          value={edit @number}
        />
        <small>"A friend who enters the same number starts with the same ring."</small>
      </label>
      <GivingUp/>
      <footer>
        <button type="button" on.click={on.close()}>"Cancel"</button>
        <button class="primary">"Begin"</button>
      </footer>
    </form>
  </dialog.Dialog>
}

pub view GivingUp() {
  if saving.tonight.is_under_way() {
    <p class="warning">"This gives up the night that you're playing."</p>
  }
}
