// Plays a landing's sound with Web Audio. It's behind a port so that tests can listen.
import browser
import random
import ./rules/hearing { Sound }

pub port Speaker {
  // A browser allows sound only once this has been called for a click or a key press.
  wake()
  play(sound: Sound)
}

pub data WebAudio {}

pub WebAudio is Speaker {
  fn wake(self) { start_audio() }
  fn play(self, sound: Sound) { play_landing(sound) }
}

var context: AudioContext? = none

fn start_audio() {
  if @context is none and window.supports("AudioContext") { @context = AudioContext() }
  if @context is some(audio) and audio.state != :running { resume(audio) }
}

fn play_landing(sound: Sound) {
  audio = @context else return
  now = audio.current_time
  seconds = F64(sound.ms) / 1000.0
  (from, to) = (F64(sound.first_pitch), F64(sound.last_pitch))
  ear = StereoPannerNode(audio, pan: F64(sound.pan) / 100.0)
  ear.connect(audio.destination)

  play_tone(audio, ear, Note { start: now, seconds: 0.04, from: 1400.0, to: 1400.0, volume: 0.2 })
  play_tone(audio, ear, Note { start: now, seconds, from, to, volume: 0.25 })
  play_grit(audio, ear, Note { start: now, seconds, from: 3.0 * from, to: 3.0 * to, volume: 0.6 })

  // The thuds come from the middle, so that nothing contradicts the side that the cube erred to.
  for thud in 0..sound.thuds {
    start = now + 0.55 + 0.14 * F64(thud).pow(0.85)
    play_tone(audio, audio.destination, Note {
      start,
      seconds: 0.11,
      from: 170.0,
      to: 60.0,
      volume: 0.4,
    })
  }
}

action resume(audio: AudioContext) {
  overlap if running

  // If the browser refuses, the captions say all that the sounds would have.
  await audio.resume() catch _ {}
}

// Its pitch slides from `from` to `to`, in hertz.
data Note { start: F64, seconds: F64, from: F64, to: F64, volume: F64 }

fn play_tone(audio: AudioContext, output: AudioNode, note: Note) {
  tone = OscillatorNode(audio, type: :triangle)
  slide(tone.frequency, note)
  tone.connect(envelope(audio, output, note))
  tone.start(note.start)
  tone.stop(note.start + note.seconds)
}

// Filtered noise, which catches and slips as one rough thing does on another.
fn play_grit(audio: AudioContext, output: AudioNode, note: Note) {
  length = (note.seconds * audio.sample_rate).to_int_clamped(low: 1)
  var rng = random.new(length)
  samples = List.filled_by(length, i => F32((2.0 * rng.float() - 1.0) * (F64(i) / 380.0).sin()))
  buffer = AudioBuffer(length: length, sample_rate: audio.sample_rate)
  buffer.copy_to_channel(Float32Array(samples), 0)

  noise = AudioBufferSourceNode(audio, buffer: buffer)
  filter = BiquadFilterNode(audio, type: :bandpass, q: 2)
  slide(filter.frequency, note)
  noise.connect(filter)
  filter.connect(envelope(audio, output, note))
  noise.start(note.start)
}

fn slide(pitch: AudioParam, note: Note) {
  pitch.set_value_at_time(note.from, note.start)
  pitch.exponential_ramp_to_value_at_time(note.to, note.start + 0.7 * note.seconds)
}

// A note stays loud until its slide is over, since the slide is what tells the side.
fn envelope(audio: AudioContext, output: AudioNode, note: Note) -> GainNode {
  volume = GainNode(audio)
  volume.gain.set_value_at_time(note.volume, note.start)
  volume.gain.linear_ramp_to_value_at_time(0.5 * note.volume, note.start + 0.7 * note.seconds)
  volume.gain.linear_ramp_to_value_at_time(0.0, note.start + note.seconds)
  volume.connect(output)
  volume
}
