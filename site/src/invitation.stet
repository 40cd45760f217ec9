// The card that a friend's link opens.
import ./focus
import ./game
import ./link { Invitation }
import ./looking
import ./masthead
import ./new_night { GivingUp }
import ./night { Night }
import ./once_button { OnceButton }
import ./phrases

fn accept(invitation: Invitation) {
  game.start(invitation.season, invitation.number)
  focus.move_to(focus.top_ox)
}

pub view Card(invitation: Invitation) {
  <section class="invitation card stack">
    <p class="muted">"A friend has sent you a night."</p>
    <h2 tabindex="-1" autofocus>"{invitation.season.title} · night {invitation.number}"</h2>
    if invitation.played is some(played) { <Result played={played}/> }
    <GivingUp/>
    <OnceButton class="primary" on.press={accept(invitation)}>"Play this night"</OnceButton>
    if invitation.played is not none {
      <button on.click={masthead.open(:journal)}>"See how it went"</button>
    }
    <button on.click={looking.leave()}>"Not now"</button>
  </section>
}

view Result(played: Night) {
  outcomes = played.reports.map(report => phrases.held_or_broke(report.has_held()))

  <p class="squares" role="img" aria-label={outcomes.join(", ")}>{phrases.squares(played)}</p>
  <strong>"{played.score()} points"</strong>
}
