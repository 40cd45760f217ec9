# Reviews

## 2027-01-09, of commit 9a06948

**No bug was found.**

### What was tried

All of it was on the built page in Chromium, with mouse, touch and key events. No other browser or screen reader was tried, and nobody listened to the sound.

- **The rules, including the proved ones.** 18 whole nights (143 waves, in all three seasons, with nights 1 and 99999 among them) were compared with a separate model. The moves were random clicks, drags, Take back, Undo, its keys and reloads. The strengths, the wolves' joins, who rests, the calves, the score and the best safe wall all agreed.
- **The journal and links.** Each of those nights' journals agreed too, at home and through its link in another browser. Looking back and practising changed nothing that was saved. A link to 12 waves opened in under 2 seconds. Links with bad escapes, numbers out of range or 400,000 characters got "That link couldn't be read."
- **Doing things twice.** A held Enter doesn't spend a second hint or skip a report. A double click or tap on Stand firm doesn't answer its question, even where Let them come opens under the pointer. The keys for Undo do nothing behind a dialog.
- **Saved work.** Two tabs took turns, and one began a new night while the other practised. Older saves, a save that was cut short, damaged best scores and full storage each either worked or gave a warning.
- **Odd night numbers,** and a 12-wave card and journal at 320 pixels wide.

### For the owner to decide

README.md names both of these gaps.

1. **The first swap often can't be taken back after Show me.** The ticket asks for either swap, and for a hint's too. In First Frost, night 1, press Hint and then Show me. The list has "Nuka (N) and Malik (M)", and then "Nuka (N) and Anouk (A)". The first Take back is disabled, and says why. The hint's two swaps shared an ox like this in 24 of the 143 waves, and in the first wave of 5 of nights 1 to 11. The player's own swaps do the same whenever they share an ox. This is README.md's open question, and the ticket's wording can't be met there without putting two oxen in one place.
2. **A few informal words don't count.** Words says that MEDS, SIM, DINO, TASER and GOTTA aren't listed. In First Frost, night 8, swap Tuuli with Runa and Astrid with Einar, which makes RPELEGOTTAMS. O–T then has one word, GOT, and nothing for GOTTA. The misses that turned up were mostly slang, clipped words and jargon.

The other gap, a save that's edited by hand, is as README.md says and as the owner has accepted: the false score shows, and its link has no score.
