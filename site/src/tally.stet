// How the night stands, in four numbers.
import ./saving
import ./shown

pub view Tally() {
  night = saving.tonight

  <dl class="tally card">
    <div><dt>"Wave"</dt><dd>"{night.wave_number()} of {night.season.waves}"</dd></div>
    <div><dt>"Calves"</dt><dd>"{night.calves()}"</dd></div>
    <div><dt>"Wall"</dt><dd>"{shown.strengths.sum()}"</dd></div>
    <div><dt>"Score"</dt><dd>"{night.score()}"</dd></div>
  </dl>
}
