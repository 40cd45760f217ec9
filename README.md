# The Musk Ox Ring

A word game for the browser. Twelve lettered oxen stand in a ring around their calves, and six more rest inside. Every listed word that reads clockwise strengthens the joins between its letters. Wolves gather at the weakest joins, and you get two swaps before they charge. Keep the calves safe until dawn.

It's written in Stet, whose pages are experimental. It has only been tried in Chromium.

    stet run --watch    # serves it at http://127.0.0.1:8080
    stet test           # runs the tests, some of them in Chromium
    stet prove          # proves the claims
    stet release        # writes the site to site/dist

## Playing

- **To swap,** click two oxen, or drag one onto another. Or Tab to the ring, move by the arrows or by typing a letter, and press Enter. You can undo until you press **Stand firm**.
- **Take back** is beside each swap that stands, in a list below Stand firm, while you plan a wave or practise one. It returns that swap's two oxen, moves no other, and gives you the swap to spend again. It works on a hint's swaps too, and never changes your score, calves or hints. If the second swap moved one of the first's oxen again, even in a hint, the first Take back is disabled and says to take back the second first. The journal and a link have just the swaps that stood at the charge. **Undo** takes back the last one that stands.
- **A join needs one word for each wolf.** Each one that breaks costs a calf, and the night is lost with the last calf.
- **You score** 10 for each wolf turned back, plus the strength of all the joins, and 50 for each calf at dawn.
- **After every charge,** including the last, the page compares your ring with the best safe one.
- **Hint** names words that would hold, and a second hint makes the swaps. If your ring holds and no safe ring is stronger, neither costs or changes anything, and the page says so until the ring changes or the wolves charge. **Words** searches the list.
- **New night** offers 5, 8 or 12 waves. A night's number decides its luck, so a friend can play the same one. It warns you if you'd give up a night that's under way. The browser keeps your game and your best scores.
- **Journal** lists the waves that have charged. Choose one to see it as it opened, as it was played, or with its best ring. **Try again** practises it, with no hints. Neither changes your night, and **Back to the night** or a reload returns to it.
- **Copy result** ends with a link, which needs no server. It opens a card with your squares and score, from which a friend can play the same night or read your journal. Only **Play this night** replaces their own. If the browser won't copy, the page says so and shows the same three lines to select by hand.

## The rules that it keeps

### Proved

The proofs are about the game's rules. That each control makes the right move, that the page draws the result, and that a reload brings it back are only tested.

The ring and its words:

- No ox is ever duplicated or lost.
- A join's strength is exactly the number of listed words that span it, including those that wrap around the ring.
- The words to show are exactly the listed ones that read clockwise, and they add up to each join's strength. Each gets one ribbon, and ribbons that cross the same join get different lanes.

A wave:

- It has one to three packs, of one to four wolves. They're at the joins that were weakest before the player moved, and there's a way to hold them all within two swaps.
- The wolves never switch, whatever the player does.
- There are at most two swaps. Each trades the two oxen that it names and moves no other, and undo takes back just the last. Nothing can be swapped, undone or taken back after the charge.
- Taking back a swap returns its two oxen to the places that they had just before it, and moves no other. The other swap still stands, between the same two oxen. It's refused exactly when a later swap has one of its oxen, and then nothing changes.
- The oxen on both sides of a join that holds are inside for the next wave. Those at the front of the line take their places, and the rest of the ring and the line keep their order.
- The "best safe ring" is the strongest of all that hold within two swaps, in a loaded night too. The player's ring counts as unbeaten exactly when it holds and none of those is stronger.

A night:

- Each broken join costs one calf, until there are none, and nothing else costs any.
- A charge scores 10 for each wolf turned back, plus the wall, and 50 for each calf if it brings the dawn. Nothing else changes the score.
- The night ends when the last calf goes or the season's last wave has charged, and never before or after.
- A hint is never spent while the ring holds and no safe ring within two swaps is stronger. Hint and Show me then leave the ring, its swaps and the score as they were.
- On any other ring, a wave's first hint moves no ox, and its second leaves a ring that holds. Each costs one hint, and does nothing if there are none left. Showing the second again is free, on any ring.
- Taking back a swap never changes the score, the calves or the hints.
- A night counts as under way exactly if it isn't over, and a wave has charged, a swap stands or a hint has been spent. That New night then shows its warning is only tested.
- When a score is recorded, the season's best becomes the higher of the two, and the other seasons' bests don't change. That a night's score is recorded when it ends, and not before, is only tested.

The journal:

- It has one row for each wave that has charged, in order, with the outcome, points and wall of that charge. A wave that hasn't charged can't be opened.
- A wave is remembered just as it stood at the charge, with only the swaps that stood then, and no later move or wave changes it. If a saved wave's ring is missing, or wouldn't now score that wave's points, it can't be opened.
- The three views have the wave's own oxen and wolves. As it opened has no swaps, and As played has the player's. Best ring is a strongest safe ring within two swaps, and is the player's own if that was unbeaten.
- Practice starts from the wave's opening ring and wolves, with two fresh swaps, which can be taken back as in the night. It has no hints, and never changes the wave as it was played. No ox can be moved after its charge, or in the three views.
- Replaying a link's swaps gives a result only if the rules allow every one, and they end just where the night does. Reading the swaps from the link's text, and that a good link is accepted, are only tested.

### Where the proofs stop

- They say what a move does once it finishes, and not that it can never crash or hang.
- That the next wave can always be dealt rests on a test. The game would be stuck at a ring where no two swaps could lay a word across any weakest join. A test of all 5,657 sets of letters that can stand in the ring shows that there's no such ring, and it has to pass again when the word list changes.
- A save that was edited by hand can have any earlier reports that look possible, and so a score that wasn't earned. Its link then has no score. A link doesn't say whether hints were used.

### Checked as it's built or run

- The build refuses a word list that has a repeat, isn't in order, or has a word that isn't 3 to 12 capitals or could cross one join twice. The proofs rely on that.
- Whenever a wave is dealt or loaded, the page checks the size of its packs, that they're at the weakest joins, and that they can be held.
- A saved night is refused, and a new one starts, unless its parts agree. Its herd is whole, its reports fit its season, no wave began after the last calf went, the report of a wave that has just charged matches that ring, and it has no more hints than the season allows.
- The build refuses any code that saves, other than a move in the night, the next wave, a new night and the sound switch. It doesn't check when those are used.
- Each link is read back as it's written, and gets a result only if that gives the sender's oxen, wolves, swaps and points. One that's opened has to match its checksum of them.

### Only tested

- That no move goes to your night while you look back, practise or have a link open, and so that your night, hints and best scores stay as they were.
- That a link is at most 82 characters after its #, can't be read once it's cut short, and leaves the address when you play it or return to your night.
- That a drag swaps only with the ox that you let go on, even if the page has scrolled or the window has changed size since the pointer last moved.
- That a result which the browser refuses to copy, or never answers for, is shown instead, and fits a phone. A browser that throws an error is treated the same, but that was only tried by hand.
- That no button in a card or a dialog leaves the keyboard without a focus. After Replay, or Another night and Begin, the ox at the top has it.
- That each screen fits a window 280 pixels wide, with nothing to scroll sideways.
- Which oxen are marked, how their swaps are named, and that the best ring has the lesson's words.
- The list of swaps that stand: its names, which swap each button takes back, where the focus goes, and that it lies below Stand firm.
- How many wolves each wave brings within those limits, and that a night's number always deals the same waves.
- Which of the oxen that step out takes which place.
- Saving and reloading, including saves from earlier versions, the warning for one that can't be read, and that the best scores outlast it.
- That the list has the words that the owner asked for and every word that counted before. A word that's listed with -ED also has its -S and -ING forms, apart from a few rare ones. Nothing checks that a listed word is real.
- That a newcomer's first night opens with words that overlap and a word that wraps.
- The sentences, including when the one about an unused hint comes and goes, the words that a hint names, the word finder, and all the drawing and controls. The tests run the sound's code, but can't hear it.

site/src/model.tests has a plain version of the game. It's compared with generated nights and their hints, with Take back after every possible second swap, and with what the page shows at every swap of a long one, in its journal and through its link.

## Where the brief is silent

- Words have at least three letters. The list, site/src/words.txt, has about 5,500 that the herd's letters can spell. It wasn't taken from a dictionary, so some real words may be missing.
- A night that was saved with an earlier list goes on, with its wolves where they were, if it still fits: they're still at the weakest joins, and a wave that has just charged would score the same. Otherwise the page says that it couldn't be read, and starts a new one. A wave is never dealt again, and the best scores are kept either way.
- Among joins that are equally weak, the wolves take one at random that leaves the player enough ways to hold.
- An ox between a join that holds and one that breaks has withstood an attack, so it rests.
- Resting oxen can't be swapped.
- A wave is "Not recorded" if an older save didn't keep its ring, or if it no longer fits the word list. The night goes on either way. An older save does have the ring of a wave that has just charged, so that one can be opened.
- A night that has such a wave, or that its number would now deal differently, gets a link with no result. A link whose moves would give other rings, wolves or points than the sender's, as they may after a change to the word list, can't be read.
- A link's card takes the place of the ring, since your own night may be the same one. A reload in a friend's journal goes back to the card.
- A browser that hasn't answered Copy result in 5 seconds counts as one that won't copy. The lines to select take the focus, and stay until you reload or leave that night's ending. Looking back at a wave leaves it, and opening a dialog doesn't.
- "That link couldn't be read." stays until your next move.
- If another tab starts a new night while you look back at the old one, you're returned to the new night.

## The code

In site/src, the rules are in herd, wall, wave, night, journal and link. trie, search and wolves decide how many wolves come, and game has the page's state. proofs/ has the longer lemmas, and saves/ has old saves for the tests. Most of the other files are views.

It uses Stet's look, icons, dialog, tabs, toasts and shortcuts, extra/data_table for the journal, and the dragging from extra/sortable. It leaves out Sortable itself, which shifts rows along a list where this game trades two places on a circle. It also leaves out extra/undo, which only goes back in order, and the swaps that stand are a plain list of at most two, not a table. A link's card isn't a dialog, since there's no ring behind it.
