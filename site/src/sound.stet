// A few synthesized sounds, which stay off until the player asks for them.
import browser
import storage
import ./shown
import ./wave { Move }

const pentatonic = [261.6, 293.7, 329.6, 392.0, 440.0, 523.3, 587.3, 659.3, 784.0, 880.0]

live setting = storage.slot("sound", false)
pub live is_on = @setting.value

// A browser allows sound only after a click or a key press, so this is made for the first note.
var audio: AudioContext? = none

pub fn toggle() {
  @setting.set(not @is_on)
  chime(2)
}

pub fn after(move: Move) {
  if move == :charge { charge(shown.wave.holds()) } else { chime(shown.readings.size) }
}

// The pitch glides through `pitches` at an even pace. Times are in seconds.
fn tone(pitches: [F64], delay: F64, length: F64) {
  if not @is_on { return }
  if @audio is none and window.supports("AudioContext") { @audio = AudioContext() }
  context = @audio else return
  start = context.current_time + delay

  voice = OscillatorNode(context, type: :triangle)
  voice.frequency.set_value_at_time(pitches[0], start)
  for step in 1..pitches.size {
    time = start + length * F64(step) / F64(pitches.size)
    voice.frequency.linear_ramp_to_value_at_time(pitches[step], time)
  }

  volume = GainNode(context)
  volume.gain.set_value_at_time(0.0, start)
  volume.gain.linear_ramp_to_value_at_time(0.08, start + length * 0.05)
  volume.gain.linear_ramp_to_value_at_time(0.0, start + length)
  voice.connect(volume)
  volume.connect(context.destination)
  voice.start(start)
  voice.stop(start + length)
}

// A run of notes, which climbs one higher for each word in the ring.
fn chime(words: Int) {
  for step in 0..min(words + 1, pentatonic.size) { tone([pentatonic[step]], F64(step) * 0.06, 0.2) }
}

// A thud as the wolves hit the ring, and then a chord if it held or a howl if it didn't.
fn charge(is_held: Bool) {
  tone([140.0, 50.0], 0.5, 0.25)
  if is_held {
    for pitch in [261.6, 329.6, 392.0] { tone([pitch], 0.75, 0.9) }
  } else {
    tone([290.0, 480.0, 470.0, 430.0, 340.0], 0.75, 1.6)
  }
}
