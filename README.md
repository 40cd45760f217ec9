# The Musk Ox Ring

This is a word game for the browser. Twelve lettered oxen stand in a ring around their calves, and six more rest inside. Words that read clockwise bind the ring together, and wolves gather where it's weakest. You have two swaps before each charge, and your aim is to keep the calves safe until dawn.

## Starting it

With Stet installed, run this in the project's folder, and open http://127.0.0.1:8080.

    stet run --watch

`stet release` writes it to site/dist, as files that any web host can serve. Stet's pages are experimental, and this one has only been tried in Chromium.

## Your first wave

A fresh browser opens First Frost, night 26. Clockwise from the top, the ring reads HEAGEDITEPAS. One wolf waits between the T and the E, where no word crosses.

1. Click Pipaluk, the P, and then Astrid, the A beside her. The ring now reads HEAGEDITEAPS. TEA crosses the wolf's join, so the page says "Will hold".
2. Press **Stand firm**. You score 22 points, which is 10 for the wolf and 12 for the wall. The page says that the best safe ring had a wall of 30, with GAP, GAPE and GAPES.
3. Press **Next wave**. The T and the E go in to rest, N and O step out, and the ring reads HEAGEDINOAPS.

## How to play

### A wave

A join's strength is the number of listed words that read clockwise across it, including those that wrap around the ring. The wall is all twelve strengths added up. **Words** searches the list, which has about 5,500 words of three letters or more. It wasn't taken from a dictionary, so some real words may be missing.

A wave has one to three packs, of one to four wolves. They take the weakest joins before you move, and never switch. Among equally weak joins, they choose at random one that leaves you enough ways to hold. There's always a way within two swaps.

To swap two oxen in the ring, click both, or drag one onto the other. Or Tab to the ring, move by the arrows or by typing a letter, and press Enter. Resting oxen can't be swapped.

Until the charge, **Undo** returns your last swap. The swaps that stand are listed below Stand firm, and each has a **Take back**, which returns just its two oxen. Both are free, work on a hint's swaps, and give you the swap to spend again. If the second swap moved one of the first's oxen, you're told to take back the second first.

At the charge, a join holds if it has a word for each wolf, and each one that breaks costs a calf. You score the wall, plus 10 for each wolf turned back. The page then compares your ring with the best safe one, which is the strongest that holds within two swaps. Every ox beside a join that held goes to the back of the line inside, even if its other join broke, and those at the front take their places.

**Hint** names words that would hold, and **Show me** then makes the swaps. Each costs one hint, and showing the swaps again is free. If your ring holds and no safe ring is stronger, neither costs or changes anything, and the page says so until the ring changes or the wolves charge.

### A night

A night is lost with its last calf. If you get through its last wave, dawn brings 50 points for each calf that's left.

**New night** offers seasons of 5, 8 or 12 waves. A night's number decides all of its luck, so a friend can play the same one. You're warned before giving up a night that's under way, which means that it's unfinished, and a wave has charged, a swap stands or a hint has been spent.

The browser keeps your night, and each season's best finished score. A saved night goes on with its wolves where they were, as long as it fits the word list: they're still at the weakest joins, and a wave that has just charged would score the same. Otherwise the page says that it couldn't be read and starts a new one, and your best scores are kept.

### The journal

**Journal** lists the waves that have charged. Choose one to see it as it opened, as it was played with the swaps that stood, or with its best ring, which is yours if that held and no safe ring was stronger. **Try again** practises it from its opening, with two fresh swaps and no hints. None of this changes your night. **Back to the night** or a reload returns to it, and you're also returned if another tab starts a new one.

A wave is "Not recorded" if an older save didn't keep its ring, or if it no longer fits the word list. Such a save still has a wave that has just charged, and the night goes on either way.

### Sharing a night

When a night ends, **Copy result** copies its name, its squares and score, and a link of at most 82 characters after the #. If the browser refuses, or hasn't answered in 5 seconds, the page says so and shows those three lines, with the focus, to select by hand. They stay until you reload or leave that ending. Looking back at a wave leaves it, and opening a dialog doesn't.

The link opens a card in place of the ring, since the friend may be playing the same night. From there they can read your journal, where a reload goes back to the card, or press **Play this night**, which alone replaces their own. The link leaves the address once they play it or return to their night.

A link doesn't say whether hints were used. It has no result if a wave wasn't recorded, or if the night's number would now deal it differently. One that's cut short, or whose swaps would now give other rings, wolves or points, shows "That link couldn't be read." until the next move.

## What is proved

`stet prove` proves these of the rules' code, for every input.

- No ox is ever duplicated or lost.
- A join's strength is exactly the number of listed words that span it. The words to show are exactly the listed ones in the ring, and add up to those strengths. Each gets one ribbon, and ribbons that cross the same join get different lanes.
- Every wave keeps to its limits on packs, has them at the weakest joins, and can be held. The wolves never switch.
- At most two swaps stand. A swap, Undo and Take back each move just the oxen described above, in the night and in practice, and nothing moves after the charge.
- The best safe ring really is the strongest, in a loaded night too. Yours counts as unbeaten exactly when it holds and none is stronger.
- The oxen beside a join that held go inside, those at the front of the line replace them, and the rest keep their order.
- Calves, points and hints are spent or gained only as described above. A wave's first hint moves no ox, and its second leaves a ring that holds.
- A night ends with its last calf or its last wave, and counts as under way exactly as described above. Recording a score keeps the season's higher one, and changes no other season's.
- The journal has one row for each wave that has charged, with that charge's outcome, points and wall. A wave is remembered just as it stood then, and can't be opened unless its ring would score those points.
- The three views and practice have the wave's own oxen and wolves, and the swaps described above. No ox moves in a view, and practice takes no hint and never changes the wave as it was played.
- Replaying a link's swaps gives a result only if the rules allow every one, and they end just where the night does.

The proofs say what a move does once it finishes, and not that it can never crash or hang. They rely on these checks:

- The build refuses a word list that has a repeat, isn't in order, or has a word that isn't 3 to 12 capitals or could cross one join twice.
- Whenever a wave is dealt or loaded, the page checks the size of its packs, that they're at the weakest joins, and that they can be held.
- A saved night is refused unless its herd is whole, its reports and hints fit its season, no wave began after the last calf went, and the report of a wave that has just charged matches its ring. So a save that's edited by hand can have a score that wasn't earned, though its link then has no result.
- Each link is read back as it's written, and gets a result only if that gives the sender's oxen, wolves, swaps and points. One that's opened has to match its checksum of them.

The build also refuses any code that saves, other than a move in the night, the next wave, a new night and the sound switch. It doesn't check when those are used.

## What is only tested

`stet test` runs the tests, some of them in Chromium. Everything that isn't listed as proved is only tested, including these:

- The next wave can always be dealt. A test of all 5,657 sets of letters that can stand in the ring shows that two swaps can always lay a word across a join. It has to pass again when the word list changes.
- A night's number always deals the same waves. How many wolves come, and which fresh ox takes which place, are only tested too.
- Each control makes the right move, and the page draws and describes the result. No move reaches your night while you look back, practise or have a link open.
- A drag swaps only with the ox that you let go on, even after a scroll or a resize.
- No button in a card or a dialog leaves the keyboard without a focus. After Replay, or Another night and Begin, the ox at the top has it.
- Each screen fits a window 280 pixels wide.
- A score is recorded when its night ends, and not before. Saves and links are read back, including those from earlier versions.
- A newcomer's first night opens with words that overlap and a word that wraps.
- The list has the words that the owner asked for, and every word that has ever counted. One that's listed with -ED also has its -S and -ING forms, apart from a few rare ones.

Nothing checks that a listed word is real, and the tests can't hear the sound. A browser that throws an error while copying is treated as refusing, but that was only tried by hand.

## The code

It's all in site/src, in three layers.

**The rules** have no page state, and hold the claims.

| Files | What they're about |
|-|-|
| herd, words | The oxen, and the list in words.txt |
| wall, measure | The words in a ring of letters, and a herd's wall |
| trie, search | Every ring that two swaps can make |
| fairness, wolves | What makes a wave fair, and how one is dealt |
| wave, ranking, resting | A wave's moves, its best ring, and who rests after it |
| night, memory, records | Calves, points and hints, the earlier waves, and the best scores |
| journal, link | Looking back and practice, and the text of a link |
| proofs/ | The longer lemmas |

**The page's state** starts at screen, which says whether a card, the night, a look back or practice is showing. game sends each move to the wave on that screen, and shown has what the views read from it. saving keeps the night and the scores, address has a friend's link, and hand has the picked or carried ox.

**The views** start at app. night_turn and practice are both built from turn, phrases has most of the sentences, and focus names the places that the keyboard is sent to. A view's styles are in the .css file of the same name.

Tests sit beside what they test, and their helpers are in testing/, where each file's first line says what belongs in it. model.tests has a plain version of the game, which is compared with generated nights and with what the page shows. Keep it, and the spec functions, apart from the code that they check.

The page uses Stet's look, icons, dialog, tabs, toasts and shortcuts, extra/data_table for the journal, and the dragging from extra/sortable. It leaves out Sortable itself, which shifts rows along a list where this game trades two places on a circle, and extra/undo, which only goes back in order. The swaps that stand are a plain list, since there are at most two, and a link's card isn't a dialog, since there's no ring behind it.
