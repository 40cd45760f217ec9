// The dialog that explains the game.
import widgets/dialog
import widgets/shortcuts
import ./animals { OxFigure }
import ./keys
import ./night { points_per_calf, points_per_wolf }
import ./ribbons { hue_of }

pub view Help(on.close) {
  <dialog.Dialog aria-label="How to play" on.close={on.close()}>
    <div class="stack">
      <h2 tabindex="-1" autofocus>"Keep the calves safe until dawn"</h2>
      <Example/>
      <p>
        <b>"Words bind. "</b>
        "Each listed word that reads clockwise adds 1 to every join between its letters. Words have three letters or more, and can start anywhere."
      </p>
      <p>
        <b>"Wolves pick the weakest joins, "</b>
        "and stay there. You get two swaps, and there's always a way to hold. A join needs one word for each wolf, or it breaks and a calf bolts."
      </p>
      <p>
        <b>"Take back "</b>
        "either swap before they charge, and the other still stands. If both moved the same ox, take back the second one first."
      </p>
      <p>
        <b>"Oxen that hold must rest. "</b>"Those who have rested longest step out in their places."
      </p>
      <p>
        <b>"You score "</b>
        "{points_per_wolf} for each wolf turned back, plus your wall, which is all the joins added up. Each calf is worth {points_per_calf} at dawn."
      </p>
      <p>
        <b>"The journal "</b>
        "keeps each wave that has charged. Look back at it, see its best ring, or try it again for practice, and your night stays as it is. When the night ends, Copy result has a link that lets a friend play it or read your journal."
      </p>
      <p class="muted">
        "Click two oxen, or drag one onto another. Or Tab to the ring, move by the arrows or by typing a letter, and press Enter."
      </p>
      <shortcuts.Sheet commands={keys.commands}/>
      <button class="primary" on.click={on.close()}>"Back to the herd"</button>
    </div>
  </dialog.Dialog>
}

view Example() {
  <svg
    viewBox="-70 -140 500 200"
    role="img"
    aria-label="HEAT and EAT overlap, so the joins of H, E, A and T have strengths 1, 2 and 2."
  >
    for start, word in ["HEAT", "EAT"] key start {
      <rect
        x={start * 120}
        y={-84 - start * 34}
        width={360 - start * 120}
        height="28"
        rx="14"
        class="word"
        style.--hue="{hue_of(word)}"
      />
      <text x={180 + start * 60} y={-64 - start * 34}>{word}</text>
    }
    for place, letter in ["H", "E", "A", "T"] key place {
      <g transform="translate({place * 120} 0)"><OxFigure letter={letter}/></g>
    }
    for join, strength in [1, 2, 2] key join {
      <circle cx={60 + join * 120} r="14" fill="#24386b"/>
      <text x={60 + join * 120} y="6">"{strength}"</text>
    }
  </svg>
}
