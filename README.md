# The Musk Ox Ring

A word game for the browser. Twelve lettered oxen stand in a ring around their calves, and six more rest inside. Every listed word that reads clockwise strengthens the joins between its letters. Wolves gather at the weakest joins, and you get two swaps before they charge. Keep the calves safe until dawn.

It's written in Stet, whose pages are experimental. It has only been tried in Chromium.

    stet run --watch    # serves it at http://127.0.0.1:8080
    stet test           # runs the tests, some of them in Chromium
    stet prove          # proves the claims
    stet release        # writes the site to site/dist

## Playing

- **To swap,** click two oxen, or drag one onto another. Or Tab to the ring, move by the arrows or by typing a letter, and press Enter. You can undo until you press **Stand firm**.
- **A join needs one word for each wolf.** Each one that breaks costs a calf, and the night is lost with the last calf.
- **You score** 10 for each wolf turned back, plus the strength of all the joins, and 50 for each calf at dawn.
- **Hint** names words that would hold, and a second hint makes the swaps. **Words** searches the list.
- **New night** offers 5, 8 or 12 waves. A night's number decides its luck, so a friend can play the same one. The browser keeps your game and your best scores.

## The rules that it keeps

These are proved:

- No ox is ever duplicated or lost.
- A join's strength is exactly the number of entries in the word list that span it, including those that wrap around the ring. That no word is listed twice is only tested.
- The wolves never switch, whatever the player does during a wave.
- A wave has at most two swaps, and they move no ox but those that they name. Nothing can be swapped or undone after the charge.
- The oxen on both sides of a join that holds are inside for the next wave. Those at the front of the line inside take their places, and the rest of the ring stays as it was.
- No move loses a calf, except a charge that breaks a join.

These are checked each time that a wave is made or loaded, and it's proved that no wave can be made without them. The search that proposes the wolves is only tested.

- The wolves are at the weakest joins of the ring as it stood before the player moved.
- Some two swaps, or fewer, would hold every attacked join.

The rest is only tested: that every wave has wolves, that a swap reaches the ring, that a broken join costs a calf, the score, the hints, the "best safe ring", the words that are shown, saving, and all the drawing and controls. The tests run the sound's code, but can't hear it.

## Where the brief is silent

- Words have at least three letters. The list, site/src/words.txt, has about 3,300 that the herd's letters can spell. It wasn't taken from a dictionary, so some real words are missing. Changing it can make a saved night unreadable, and the page then starts a new one.
- Among joins that are equally weak, the wolves take one at random that leaves the player enough ways to hold.
- An ox between a join that holds and one that breaks has withstood an attack, so it rests.
- Resting oxen can't be swapped.

## The code

In site/src, the rules are in herd, wall, wave and night. search and wolves decide how many wolves come, and game has the page's state. Most of the other files are views.

It uses Stet's look, icons, dialog, toasts and shortcuts, and the dragging from extra/sortable. It leaves out Sortable itself, which shifts rows along a list where this game trades two places on a circle. It has no table, so it doesn't use extra/data_table.
