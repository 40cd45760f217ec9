import test_tabs { BrowserTab, css, open_tab }
import ./fairness { max_swaps }
import ./herd { Swap }
import ./night { Night, Stage }
import ./search
import ./testing/night_26 { best_rings, gapes_ring, opening_ring, tea_ring }
import ./testing/nights { after_charge }
import ./testing/playing { copy_result, hold_waves, lose, stand_with_each, swap }
import ./testing/reading { drawn_ring, tally }
import ./testing/saves { open_saved, save_behind }
import ./testing/screens { open_to_plan }

with test_tabs

fn pack_rows(tab: BrowserTab) -> Text {
  tab.texts(css(".packs :is(b, span, small, em)")).join(" / ")
}

// README.md walks a newcomer through this wave.
test "a join that holds scores, and its oxen rest while the next in line step out" {
  tab = open_tab("/")
  expect tally(tab) == ["1 of 5", "3", "14", "0"] and tab.is_disabled("Undo")
  expect pack_rows(tab) == "T–E / 1 wolf against 0 words / Nothing spans this join / Will break"
  swap(tab, 9, 10)
  expect pack_rows(tab) == "T–E / 1 wolf against 1 word / TEA / Will hold"
  expect tab.is_visible("1 swap left")

  // AGE, AGED, EDIT, TEA and SHE make a wall of 2 + 3 + 3 + 2 + 2.
  tab.click("Stand firm")
  expect tab.is_visible("The ring held!") and tally(tab) == ["1 of 5", "3", "12", "22"]
  expect tab.is_visible(
    "You scored 10 for wolves and 12 for the wall. Now T and E must rest, and N and O step out."
  )
  expect tab.is_visible(
    "The best safe ring had a wall of 30, and met the wolves with GAP, GAPE and GAPES."
  )
  tab.click("Next wave")
  expect drawn_ring(tab) == "HEAGEDINOAPS"
  expect tab.texts(css(".ox.resting")).join("") == "ELMRTT"
  expect tab.is_visible("2 swaps left") and tally(tab)[0] == "2 of 5"
}

fn advice(tab: BrowserTab) -> List<Text> { tab.texts(css(".turn h2 + p")) }

test "the advice follows the moves, and is the same in practice" {
  tab = open_to_plan(each(false, true))
  expect advice(tab)
    == ["Guard the calves! Pick two oxen to swap. One clockwise word across a join stops one wolf."]
  tab.click("P, Pipaluk")
  expect advice(tab)
    == ["Now pick the ox to trade places with Pipaluk, or pick Pipaluk again to change your mind."]
  tab.click("A, Astrid")
  expect advice(tab)
    == ["The ring will hold. Stand firm, or look for more words: a stronger wall scores more."]
  for ox in ["T, Tuuli", "G, Gudrun"] { tab.click(ox) }
  expect drawn_ring(tab) == "HEATEDIGEAPS" and tab.texts(css(".turn h2")) == ["0 swaps left"]
  expect advice(tab)
    == ["The wolves would still get through. Undo a swap, and try for other words."]
}

test "LENS turns a wolf back" {
  tab = open_saved(saves.start_of_92)
  swap(tab, 7, 11)
  expect drawn_ring(tab) == "IMARTOPLENSG"
  expect pack_rows(tab) == "L–E / 1 wolf against 1 word / LENS / Will hold"
  tab.click("Stand firm")
  expect tab.is_visible("The ring held!") and tally(tab)[1] == "3"
}

test "the player is asked before a join breaks, and it costs a calf" {
  tab = open_tab("/")
  tab.click("Stand firm")
  expect tab.is_visible("1 join will break")
  tab.click("Keep thinking")
  expect tab.count(css(".calf.lost")) == 0
  tab.click("Stand firm")
  tab.click("Let them come")
  expect tab.is_visible("You scored 0 for wolves and 14 for the wall. 1 calf bolted into the dark.")
  expect tab.is_visible("GAP, GAPE and GAPES would have held.")
  expect tally(tab) == ["1 of 5", "2", "14", "14"] and tab.count(css(".calf.lost")) == 1
  tab.click("Next wave")
  expect drawn_ring(tab) == opening_ring
}

test "nothing can be moved or undone after the charge" {
  tab = open_tab("/")
  swap(tab, 9, 10)
  tab.click("H, Hilda")
  tab.click("Stand firm")
  tab.press("ctrl+z")
  expect drawn_ring(tab) == tea_ring
  expect tab.is_disabled("H, Hilda") and tab.count(css(".ox.picked")) == 0
}

test "a double click doesn't skip the report" {
  tab = open_tab("/")
  swap(tab, 9, 10)
  tab.double_click("Stand firm")
  expect tab.is_visible("The ring held!") and tally(tab)[3] == "22"
}

test "a double click spends one hint, and goes on by one wave" {
  tab = open_tab("/")
  tab.double_click("Hint (4)")
  expect tab.is_visible("From the ring as this wave found it, try for GAP, GAPE and GAPES.")
  expect drawn_ring(tab) == opening_ring
  tab.double_click("Show me (3)")
  expect drawn_ring(tab) == gapes_ring
  tab.click("Stand firm")
  tab.double_click("Next wave")
  expect tally(tab)[0] == "2 of 5" and tab.is_visible("2 swaps left") and tab.is_visible("Hint (2)")
  expect tab.count(css("dialog")) == 0
}

test "a night that holds two waves and then breaks has each in its ending" {
  set_time_limit(2m)
  tab = open_tab("/")
  stand_with_each(tab, best_rings[..2])
  tab.click("Next wave")
  tab.click("Stand firm")
  expect tab.is_visible("2 joins will break") and tab.is_visible("Each broken join costs a calf.")
  for label in ["Let them come", "Next wave", "Stand firm", "Let them come"] { tab.click(label) }
  expect advice(tab) == ["The last one bolted in wave 4. NTH and THE would have held."]
  expect tab.texts(css(".turn li :is(b, small)")).join(" ")
    == "+40 held +52 held +18 broke +18 broke"
  expect tab.is_focused("Another night")
  expect copy_result(tab).0.lines()[1] == "🟩🟩🟥🟥 128 points"
}

test "the night is lost with the last calf, and can be replayed" {
  tab = open_tab("/")
  lose(tab)
  expect tab.is_visible("The calves have scattered") and tally(tab) == ["3 of 5", "0", "14", "42"]
  expect tab.texts(css("li.broken b")) == ["+14", "+14", "+14"]
  tab.click("Replay")
  expect tally(tab) == ["1 of 5", "3", "14", "0"]
}

test "a hint names words, and a second one spells them in place of the player's swaps" {
  tab = open_tab("/")
  swap(tab, 0, 1)
  tab.click("Hint (4)")
  expect tab.is_visible("From the ring as this wave found it, try for GAP, GAPE and GAPES.")
  tab.click("Show me (3)")
  expect pack_rows(tab) == "G–A / 1 wolf against 3 words / GAP, GAPE, GAPES / Will hold"
  tab.click("Stand firm")
  expect tab.is_visible("No safe ring had a stronger wall. Well found!")
  tab.click("Next wave")
  expect tab.is_visible("Hint (2)") and tab.count(css(".hint")) == 0
}

test "holding every wave brings the dawn, and the score adds up" {
  set_time_limit(2m)
  tab = open_tab("/")
  fourth = hold_waves(tab, Night(:autumn, 26), 3)
  expect fourth.wave.packs.any(pack => pack.wolves > 1)
  for pack in fourth.wave.packs {
    expect tab.count(css(".wolf[data-join='{pack.join}']")) == pack.wolves
  }

  _ = hold_waves(tab, fourth, 2)
  expect tab.is_visible("You kept 3 of 3 calves safe, for 150 more points.")
  expect tab.is_visible("No safe ring had a stronger wall. Well found!")
  points = tab.texts(css(".turn li b")).filter_map(text => text.to_int())
  expect points.size == 5 and tally(tab)[3] == "{points.sum() + 150}"
  expect tab.is_visible("377 points") and tab.is_visible("Your best is 377")
  expect copy_result(tab).0 == "The Musk Ox Ring: First Frost, night 26\n🟩🟩🟩🟩🟩 377 points"
}

test "if a join breaks in the last wave, dawn names the words that would have held" {
  set_time_limit(2m)
  tab = open_tab("/")
  _ = hold_waves(tab, Night(:autumn, 26), 4)

  // NOES holds one of the two joins. The best safe ring is SLAPTDOTHANE.
  swap(tab, 8, 10)
  expect drawn_ring(tab) == "SLAPTDHTANOE"
  tab.click("Stand firm")
  tab.click("Let them come")
  expect tab.is_visible("You kept 2 of 3 calves safe, for 100 more points.")
  expect tab.texts(css(".lesson")) == ["DOT, DOTH and THANES would have held."]
}

test "where two joins hold and one breaks, each is reported and paid for" {
  tab = open_saved(saves.three_packs)
  swap(tab, 1, 11)
  expect drawn_ring(tab) == "HENGMEADELAT"
  tab.click("Stand firm")
  expect tab.is_visible("1 join will break")
  tab.click("Let them come")
  expect tab.is_visible("The wolves broke through") and tally(tab) == ["8 of 12", "4", "17", "372"]
  expect tab.texts(css(".packs em")) == ["Held", "Broke", "Held"]
  expect tab.is_visible(
    "You scored 40 for wolves and 17 for the wall. 1 calf bolted into the dark. Now H, E, L and A must rest, and R, I, T and O step out."
  )

  // The answer spells HENDMEAGELAT. Its AGE and END are left out, since they meet no wolf.
  expect tab.texts(css(".lesson")) == ["HEN, GEL, LATH, LATHE, THE and THEN would have held."]
  tab.click("Next wave")
  expect drawn_ring(tab) == "RINGMEADETOT" and tab.count(css(".calf.lost")) == 1
}

test "a night that isn't finished sets no record" {
  tab = open_saved(saves.three_packs)
  tab.click("Hint (3)")
  tab.click("Show me (2)")
  tab.click("Stand firm")
  expect tab.is_visible("The ring held!")
  tab.click("New night")
  expect tab.is_visible("This gives up the night that you're playing.")
  expect tab.count(css(".seasons .badge")) == 0
}

// The swaps for the strongest safe ring, for the weakest one, and for a ring that breaks.
fn ways_to_stand(night: Night) -> List<List<Swap>> {
  safe = search.defenses(night.wave.opening, max_swaps)
    .filter(it => night.wave.packs.all(pack => pack.is_held_by(it.strengths[pack.join])))
  weakest = safe.min_by(it => it.strengths.sum()) else panic("no ring is safe")
  [night.wave.answer, weakest.swaps, []]
}

test "every charge has its lesson, once, however it goes and whatever comes next" {
  set_time_limit(2m)
  tab = open_tab("/")
  var seen = Set<Stage>()
  for waves_lost in [0, 2] {
    var night = Night(:autumn, 26)
    while not night.is_over() {
      for swaps in ways_to_stand(night) {
        charged = after_charge(night, swaps)
        save_behind(tab, charged)
        lesson = phrases.lesson(charged.wave)
        expect tab.texts(css(".turn p")).count(text => text.ends_with(lesson)) == 1
        seen.add(charged.stage())
      }

      swaps: List<Swap> = if night.wave_number() <= waves_lost { [] } else { night.wave.answer }
      night = after_charge(night, swaps)
      night.next_wave()
    }
  }

  expect seen.has(:charged) and seen.has(:dawn) and seen.has(:scattered)
}
