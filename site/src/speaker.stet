// Plays the notes of tune.stet. It's a port, so that a test can listen in its place.
import browser
import ./tune { Note }

pub port Speaker {
  // A browser allows sound only after a click or a key press, so call this from one.
  wake()
  play(note: Note)
}

var audio: AudioContext? = none

pub data WebAudio {}

pub WebAudio is Speaker {
  fn wake(self) {
    if speaker.audio is none and window.supports("AudioContext") { speaker.audio = AudioContext() }
  }

  fn play(self, note: Note) {
    if speaker.audio is some(context) { sound(context, note) }
  }
}

fn sound(context: AudioContext, note: Note) {
  start = context.current_time + note.delay
  end = start + note.seconds
  tone = OscillatorNode(context, type: if note.voice == :buzz { :sawtooth } else { :triangle })
  tone.frequency.set_value_at_time(note.hertz, start)
  if note.voice != :chime {
    tone.frequency.exponential_ramp_to_value_at_time(note.hertz / 2.0, end)
  }

  volume = GainNode(context)
  volume.gain.set_value_at_time(note.volume, start)
  volume.gain.exponential_ramp_to_value_at_time(0.001, end)
  tone.connect(volume)
  volume.connect(context.destination)
  tone.start(start)
  tone.stop(end)
}
