// Each sound is a few plucked notes, made on the spot.
import browser
import ./options

pub table Sound | seconds_a_note: F64 | volume: F64 {
  tap           | 0.012               | 0.06
  beat          | 0.04                | 0.08
  thrown        | 0.03                | 0.1
  caught        | 0.08                | 0.16
  missed        | 0.16                | 0.18
  delivered     | 0.1                 | 0.16
}

// A miss gets the playground's oldest taunt.
table pitches_of(sound: Sound) -> List<F64> {
  :tap       => [1900.0, 1200.0]
  :beat      => [440.0]
  :thrown    => [392.0, 523.3, 784.0]
  :caught    => [659.3, 880.0]
  :missed    => [392.0, 329.6, 440.0, 392.0, 329.6]
  :delivered => [523.3, 659.3, 784.0, 1046.5]
}

var audio: AudioContext? = none

// A browser allows sound only after a click or a key, so the room is silent until the first throw
// or study.
pub fn wake() {
  if @audio is none and window.supports("AudioContext") { @audio = AudioContext() }
}

pub fn play(sound: Sound) {
  if @audio is none { return }
  if not options.has_sound { return }
  Speaker.pluck(pitches_of(sound), sound.seconds_a_note, sound.volume)
}

// This is a port so that a test can listen.
pub port Speaker {
  pluck(pitches: [F64], seconds_a_note: F64, volume: F64)
}

pub data BrowserSpeaker {}

pub BrowserSpeaker is Speaker {
  fn pluck(self, pitches: [F64], seconds_a_note: F64, volume: F64) {
    start_tones(pitches, seconds_a_note, volume)
  }
}

fn start_tones(pitches: [F64], seconds_a_note: F64, volume: F64) {
  context = @audio else panic("nothing is played until the audio is awake")
  for i, pitch in pitches {
    start = context.current_time + F64(i) * seconds_a_note
    end = start + 3.0 * seconds_a_note
    tone = OscillatorNode(context, frequency: pitch, type: :triangle)
    fade = GainNode(context)
    fade.gain.set_value_at_time(volume, start)
    fade.gain.exponential_ramp_to_value_at_time(0.001, end)
    tone.connect(fade)
    fade.connect(context.destination)
    tone.start(start)
    tone.stop(end)
  }
}
