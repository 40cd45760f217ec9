// The player's own night and best scores, which the browser keeps the same in every tab.
import storage
import ./hand
import ./night { Night, NightNumber, Season }
import ./records { Records }
import ./wave { Move }

// This night opens with words that overlap and words that wrap, so it shows a newcomer both.
const first_night = 26

// After another tab's move, the ox that was picked may be somewhere else.
live saved = storage.slot("night", Night(:autumn, first_night), on.outside_change: hand.put_back())

// A change to the word list can make a saved night unreadable, so the scores are kept apart.
live scores = storage.slot("records", Records {})

pub live tonight = @saved.value

pub live is_night_unreadable = @saved.is_unreadable
pub live are_scores_unreadable = @scores.is_unreadable

pub fn best_in(season: Season) -> Int? { @scores.value.best_in(season) }

// Returns whether the move changed anything.
pub fn play(move: Move) -> Bool {
  before = copy @tonight
  @saved.change(it => it.play(move))
  played = copy @tonight
  if played == before { return false }
  if played.is_over() { @scores.change(it => it.add(played)) }
  true
}

pub fn next_wave() { @saved.change(it => it.next_wave()) }

pub fn start(season: Season, number: NightNumber) { @saved.set(Night(season, number)) }
