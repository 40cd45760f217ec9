# Reviews

## 2027-01-09, of commit 9a06948

**No bug was found.**

### What was tried

All of it was on the built page in Chromium, with mouse, touch and key events. No other browser or screen reader was tried, and nobody listened to the sound.

- **The rules, including the proved ones.** 18 whole nights (143 waves, in all three seasons, with nights 1 and 99999 among them) were compared with a separate model. The moves were random clicks, drags, Take back, Undo, its keys and reloads. The strengths, the wolves' joins, who rests, the calves, the score and the best safe wall all agreed.
- **The journal and links.** Each of those nights' journals agreed too, at home and through its link in another browser. Looking back and practising changed nothing that was saved. A link to 12 waves opened in under 2 seconds. Links with bad escapes, numbers out of range or 400,000 characters got "That link couldn't be read."
- **Doing things twice.** A held Enter doesn't spend a second hint or skip a report. A double click or tap on Stand firm doesn't answer its question, even where Let them come opens under the pointer. The keys for Undo do nothing behind a dialog.
- **Saved work.** Two tabs took turns, and one began a new night while the other practised. Older saves, a save that was cut short, damaged best scores and full storage each either worked or gave a warning.
- **Odd night numbers,** and a 12-wave card and journal at 320 pixels wide.

### For the owner to decide

README.md names both of these gaps.

1. **The first swap often can't be taken back after Show me.** The ticket asks for either swap, and for a hint's too. In First Frost, night 1, press Hint and then Show me. The list has "Nuka (N) and Malik (M)", and then "Nuka (N) and Anouk (A)". The first Take back is disabled, and says why. The hint's two swaps shared an ox like this in 24 of the 143 waves, and in the first wave of 5 of nights 1 to 11. The player's own swaps do the same whenever they share an ox. This is README.md's open question, and the ticket's wording can't be met there without putting two oxen in one place.
2. **A few informal words don't count.** Words says that MEDS, SIM, DINO, TASER and GOTTA aren't listed. In First Frost, night 8, swap Tuuli with Runa and Astrid with Einar, which makes RPELEGOTTAMS. O–T then has one word, GOT, and nothing for GOTTA. The misses that turned up were mostly slang, clipped words and jargon.

The other gap, a save that's edited by hand, is as README.md says and as the owner has accepted: the false score shows, and its link has no score.

## 2027-01-09, a second review, of commit 35e6e64

**No bug was found.**

### What was tried

This looked where the first review didn't. Apart from the dealing, it was all on the built page in Chromium. Phones were only emulated, and there was again no other browser, screen reader or sound.

- **Dealing.** 1,000 Polar Nights (12,000 waves) were played by their hints' answers in native code, and compared with a separate model. None panicked. In every wave the herd was whole, the wolves were at the weakest joins, the answer held, and the hint named its words.
- **The picture.** About 2,000 random actions went to two tabs, one with a mouse and one with touch, across the night, the journal, practice, links and the browser's Back button. After each, the drawn oxen, ribbons, strengths, wolves and strip agreed with the ring. Looking back, practising and opening a link saved nothing.
- **The browser.** Back and Forward, a page restored from the back cache after another tab began a new night, a frozen tab, a restart, blocked storage, copying over plain HTTP, and links behind nine odd paths and queries all worked. If the journal's code is slow or fails to load, Journal shows nothing at first, and opens by itself once the code comes.
- **Interrupted moves.** A drag met Undo's keys, a right click, a second finger, a cancelled touch, a turned phone and another tab's move, and no ox was left stuck or lost. Double clicks and taps on 14 buttons that open or close a dialog or a card never reached what lay beneath.
- **Screens.** Eleven sizes from 280 to 2,560 pixels wide, three of them with larger text, and forced colors. At 280 pixels, or at 360 with text half as large again, the Best ring tab is past the edge. A swipe reached it at 360.

### For the owner to decide

None of these breaks a rule, and all are rare.

1. **Two hints can buy nothing.** In First Frost, night 59462, make MENDSETETAHA and then MENDSLITEAHA. Wave 3 opens with MENDSLOPEAHA, which already holds and is the best ring. Hint says to try for PEA and AHA, which are there already. Show me moves no ox and doesn't say why, and the hints have gone from 4 to 2. The page did say "The ring will hold" beforehand. Of the 12,000 waves, 26 opened already holding, and 3 of those with their best ring.
2. **Copy result can fail on a very slow device.** After Polar Night, night 7, it took 0.4 seconds. With the processor slowed 10 times it took 3.7 and still worked. Slowed 20 times, it took 7 and said "This browser wouldn't copy it." The page has no other way to get the link. Journal took about as long to open.
3. **Scrolling during a drag leaves its target behind.** In a window of 800 by 500, on the first night, drag Gudrun onto Pipaluk, turn the wheel until Ebba is under the pointer, and let go without moving the mouse. Gudrun swaps with Pipaluk, who still has the outline. Undo takes it back.

The first review's two questions still stand.
