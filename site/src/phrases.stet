// The sentences that tell the player how the night is going.
import ./herd { Herd, Place, after_swaps }
import ./journal { Practice }
import ./link
import ./measure { readings_of, wall_of }
import ./night { Night, Report, points_per_calf, points_per_wolf, report_on }
import ./ranking { at_best, rank }
import ./resting
import ./wall { Join, next_place }
import ./wave { Wave }

fn in_prose(items: [Text]) -> Text {
  if items.size < 2 { return items.join("") }
  "{items[..items.size - 1].join(", ")} and {items[items.size - 1]}"
}

pub fn join_name(standing: Herd, join: Join) -> Text {
  "{standing.oxen[join].initial()}–{standing.oxen[next_place(join)].initial()}"
}

// Whether the charge is to come, has come, or is only imagined.
pub type Tense = will | did | would

pub table verdict(is_held: Bool, tense: Tense) -> Str {
  true  | :will  => "Will hold"
  false | :will  => "Will break"
  true  | :did   => "Held"
  false | :did   => "Broke"
  true  | :would => "Would hold"
  false | :would => "Would break"
}

pub fn held_or_broke(has_held: Bool) -> Text {
  if has_held { "held" } else { "broke" }
}

pub fn headline(night: Night) -> Text {
  match night.stage() {
    :planning | :charged => wave_headline(night.wave, night.has_charged)
    :dawn => "Dawn, and the wolves are gone"
    :scattered => "The calves have scattered"
  }
}

pub fn wave_headline(wave: Wave, has_charged: Bool) -> Text {
  if not has_charged { return "{wave.swaps_left().with_noun("swap", "swaps")} left" }
  if wave.holds() { "The ring held!" } else { "The wolves broke through" }
}

pub fn advice(night: Night, picked: Place?) -> Text {
  match night.stage() {
    :planning => next_step(night.wave, picked)
    :charged => outcome(night)
    :dawn => "You kept {night.calves()} of {night.season.calves} calves safe, for {night.calves() * points_per_calf} more points."
    :scattered => "The last one bolted in wave {night.wave_number()}. {lesson(night.wave)}"
  }
}

pub fn practice_advice(practice: Practice, picked: Place?) -> Text {
  if not practice.has_charged { return next_step(practice.wave, picked) }
  report = report_on(practice.wave)
  "That would score {report.points()} points: {points_earned(report)}."
}

fn points_earned(report: Report) -> Text {
  "{Int(report.wolves_turned) * points_per_wolf} for wolves and {report.wall} for the wall"
}

fn next_step(wave: Wave, picked: Place?) -> Text {
  if picked is some(place) {
    name = wave.herd().oxen[place].title
    return "Now pick the ox to trade places with {name}, or pick {name} again to change your mind."
  }

  if wave.holds() {
    return "The ring will hold. Stand firm, or look for more words: a stronger wall scores more."
  }

  if wave.swaps_left() == 0 {
    return "The wolves would still get through. Undo a swap, and try for other words."
  }

  "Guard the calves! Pick two oxen to swap. One clockwise word across a join stops one wolf."
}

fn outcome(night: Night) -> Text {
  report = night.reports.last() else return ""
  var text = "You scored {points_earned(report)}."
  if not report.has_held() {
    text.add(" {Int(report.broken).with_noun("calf", "calves")} bolted into the dark.")
  }

  (standing, tired) = (night.wave.herd(), resting.tired(night.wave))
  if tired.is_empty() { return text }
  going = tired.map(place => standing.oxen[place].initial())
  coming = standing.resting()[..tired.size].map(ox => ox.initial())
  "{text} Now {in_prose(going)} must rest, and {in_prose(coming)} step out."
}

pub fn hint_label(night: Night) -> Text {
  match night.help {
    :nothing => "Hint ({night.hints_left})"
    :words => "Show me ({night.hints_left})"
    :swaps => "Show again"
  }
}

// The words that this ring lays across the attacked joins.
fn words_against(wave: Wave, ring: Herd) -> Text {
  found = readings_of(ring)
  in_prose(found.filter(it => wave.packs.any(pack => it.crosses(pack.join))).map(it => it.word))
}

pub fn answer_words(wave: Wave) -> Text {
  words_against(wave, after_swaps(wave.opening, wave.answer))
}

// Compares what the player did with the best that they could have done.
pub fn lesson(wave: Wave) -> Text {
  match rank(wave) {
    :breaks => "{words_against(wave, at_best(wave).herd())} would have held."
    :unbeaten => "No safe ring had a stronger wall. Well found!"
    :weaker_than(swaps) => {
      best = after_swaps(wave.opening, swaps)
      "The best safe ring had a wall of {wall_of(best).sum()}, and met the wolves with {words_against(wave, best)}."
    }
  }
}

pub fn swap_name(wave: Wave, at: Int) -> Text {
  (first, second) = wave.oxen_of(at)
  "{first.title} ({first.initial()}) and {second.title} ({second.initial()})"
}

// Names the oxen of each swap as they stood when it was made.
pub fn swaps_made(wave: Wave) -> Text {
  if wave.swaps.is_empty() { return "No swaps." }
  pairs = List.filled_by(wave.swaps.size, at => {
    (first, second) = wave.oxen_of(at)
    "{first.title} swapped with {second.title}"
  })

  "{pairs.join(", and then ")}."
}

pub fn squares(night: Night) -> Text {
  night.reports.map(report => if report.has_held() { "🟩" } else { "🟥" }).join("")
}

pub fn to_share(night: Night, page_address: Str) -> Text {
  title = "The Musk Ox Ring: {night.season.title}, night {night.number}"
  "{title}\n{squares(night)} {night.score()} points\n{page_address}#{link.write(night)}"
}
