// Each pack of the wave that's shown, and the words that stand against it.
import ./fairness { Pack }
import ./phrases { Tense }
import ./shown
import ./wall { words_across }

pub view PackList(tense: Tense) {
  <ul class="packs">
    for pack in shown.packs { <PackRow pack={pack} tense={tense}/> }
  </ul>
}

view PackRow(pack: Pack, tense: Tense) {
  across = words_across(shown.readings, pack.join)
  is_held = shown.held.has(pack)

  <li class.held={is_held}>
    <b>{phrases.join_name(shown.standing, pack.join)}</b>
    <div>
      <span>
        "{pack.wolves.with_noun("wolf", "wolves")} against {across.size.with_noun("word", "words")}"
      </span>
      <small>
        if across.is_empty() { "Nothing spans this join" } else { {across.join(", ")} }
      </small>
    </div>
    <em>{phrases.verdict(is_held, tense)}</em>
  </li>
}
