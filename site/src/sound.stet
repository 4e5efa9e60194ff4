// Every sound is a few sliding tones, so there are no files to load.
import browser
import storage
import ./play/events { Event }
import ./rules/measures { Length }

live muting = storage.slot("muted", false)
pub live is_muted = @muting.value

var audio: AudioContext? = none

// Every tone goes through this, and there's one only while the browser is playing sound.
var outlet: GainNode? = none

pub fn toggle() { @muting.set(not @is_muted) }

// A browser allows sound only once a key is pressed, a mouse clicks or a finger lifts, so those
// call this. A call that comes too early waits, and mustn't hold up the next.
pub action wake() {
  overlap if running

  if @audio is none and window.supports("AudioContext") { @audio = AudioContext() }
  context = @audio else return

  // If there's no speaker to be had, the game goes on in silence.
  await context.resume() catch _ { return }
}

// While a browser isn't playing, its clock stands still, and it keeps any tones for later. So those
// that are ringing when it stops, as it does for a phone call, are cut off with their outlet.
task keep_outlet {
  run while @audio is not none

  context = @audio else return
  loop {
    while context.state != :running { _ = await context.next_statechange() }
    opened = GainNode(context)
    opened.connect(context.destination)
    @outlet = opened

    while context.state == :running { _ = await context.next_statechange() }
    opened.disconnect()
    @outlet = none
  }
}

// A newt who's twice as long sounds an octave lower.
pub fn play_growth(length: Length) {
  pitch = 88_000.0 / F64(length)
  tone(:sine, pitch, pitch, 0.12, 0.04)
}

pub fn play_fanfare(stars: Int) {
  for note, pitch in [392.0, 523.25, 659.25, 783.99] {
    if note <= stars {
      tone(:triangle, pitch, pitch, 0.7, 0.13, delay: 0.16 * F64(note))
    }
  }
}

pub fn play_event(event: Event) {
  match event {
    :cracked(_, _) => clatter(:sawtooth, 7, 500.0, 0.1, 0.07)
    :smashed(_, _) => clatter(:sine, 9, 2600.0, 0.97, 0.25)
    :splashed(_, _) => clatter(:sine, 14, 260.0, 2.6, 0.14)
    :tipped => tone(:sawtooth, 70.0, 150.0, 0.35, 0.07)
    :landed(_, _) => tone(:sine, 150.0, 50.0, 0.16, 0.2)
    :cushioned => tone(:sine, 160.0, 330.0, 0.25, 0.15)
    :turned(some(_)) => tone(:triangle, 210.0, 140.0, 0.1, 0.1)
    :turned(none) | :stepped_over(_) => return
  }
}

// A quick run of tones from the octave above `lowest`, whose pitches are each multiplied by `bend`.
fn clatter(shape: OscillatorType, count: Int, lowest: F64, bend: F64, seconds: F64) {
  for index in 0..count {
    pitch = lowest * (1.0 + F64(Random.below(100)) / 100.0)
    tone(shape, pitch, pitch * bend, seconds, 0.06, delay: 0.025 * F64(index))
  }
}

fn tone(shape: OscillatorType, from: F64, to: F64, seconds: F64, loudness: F64, delay: F64 = 0.0) {
  if @is_muted { return }
  output = @outlet else return
  context = output.context
  start = context.current_time + delay
  wave = OscillatorNode(context, type: shape)
  wave.frequency.set_value_at_time(from, start)
  wave.frequency.exponential_ramp_to_value_at_time(to, start + seconds)
  volume = GainNode(context, gain: 0)
  volume.gain.set_value_at_time(loudness, start)
  volume.gain.exponential_ramp_to_value_at_time(0.001, start + seconds)
  wave.connect(volume)
  volume.connect(output)
  wave.start(start)
  wave.stop(start + seconds)
}
