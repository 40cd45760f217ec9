// The dialog that looks words up, so that nobody has to guess what counts.
import widgets/dialog
import ./herd { Ox }
import ./words

const most_shown = 300

fn summary(letters: Str, count: Int) -> Text {
  var text = count.with_noun("word", "words")
  if not letters.is_empty() { text.add(" with {letters}") }
  if count > most_shown { text.add(", of which these are the shortest {most_shown}") }
  if letters.size < 3 { return "{text}." }
  if words.listed.has(letters) {
    "{letters} counts. {text}."
  } else {
    "{letters} isn't listed. {text}."
  }
}

pub view WordFinder(on.close) {
  var typed = ""
  live letters = @typed.trim().upper_ascii()
  live found = words.containing(@letters)

  <dialog.Dialog aria-label="The herd's words" on.close={on.close()}>
    <div class="stack">
      <h2>"The herd's words"</h2>
      <label>
        "Find words with these letters together"
        <input
          aria-label="Letters"
          autofocus
          autocomplete="off"
          placeholder="TE"
          value={edit @typed}
        />
        <small>"The oxen wear {Ox.all.map(ox => ox.initial()).join(" ")}."</small>
      </label>
      <p role="status">{summary(@letters, @found.size)}</p>
      <ul tabindex="0" aria-label="Matching words">
        for word in @found[..min(@found.size, most_shown)] { <li>{word}</li> }
      </ul>
      <button on.click={on.close()}>"Close"</button>
    </div>
  </dialog.Dialog>
}
