// Plays one imitation at a time, and says which note is sounding so that it can be lit.
import browser
import ./caller { Caller, Voice }
import ./song { Note }

// A short wait before the first note, in milliseconds, so that it isn't clipped.
const lead_in = 250

data Playing { source: Text, note: Int? = none }

// A browser allows sound only after a press, so this is made for the first call that's played.
var audio: AudioContext? = none
var output: GainNode? = none
var playing: Playing? = none

// `source` names the button that asked. It's usually the caller's id.
pub fn is_playing(source: Str) -> Bool { @playing is some(now) and now.source == source }

pub fn sounding_note(source: Str) -> Int? {
  now = try @playing
  if now.source == source { now.note } else { none }
}

pub action play(caller: Caller, source: Text) {
  restart if running

  silence()
  notes = song.notes(caller)
  schedule(notes, caller.voice)
  @playing = Playing { source }

  start = Clock.monotonic()
  for i, note in notes {
    await sleep(Duration.from_ms(lead_in + note.at) - (Clock.monotonic() - start))
    @playing = Playing { source, note: i }
    await sleep(Duration.from_ms(note.length))
    @playing = Playing { source }
  }

  @playing = none
}

pub fn stop() {
  play.stop()
  silence()
}

fn silence() {
  if @output is some(node) { node.disconnect() }
  @output = none
  @playing = none
}

// The notes go on the sound card's clock, which keeps better time than the page's.
fn schedule(notes: [Note], voice: Voice) {
  if @audio is none and window.supports("AudioContext") { @audio = AudioContext() }
  context = @audio else return
  wake(context)
  mixer = GainNode(context, gain: loudness(voice))
  mixer.connect(context.destination)
  @output = mixer

  start = context.current_time + seconds(lead_in)
  for note in notes {
    sound(context, note, voice, start + seconds(note.at)).connect(mixer)
  }
}

// A phone puts the sound to sleep when its screen is locked. If it won't wake, the lights still
// play.
action wake(context: AudioContext) {
  overlap if running

  if context.state != :running {
    await context.resume() catch _ { return }
  }
}

fn sound(context: AudioContext, note: Note, voice: Voice, start: F64) -> GainNode {
  length = seconds(note.length)
  tone = OscillatorNode(context, type: wave(voice))
  tone.frequency.set_value_at_time(note.from, start)
  tone.frequency.exponential_ramp_to_value_at_time(note.to, start + length)

  envelope = GainNode(context, gain: 0)
  envelope.gain.set_value_at_time(0, start)
  envelope.gain.linear_ramp_to_value_at_time(1, start + min(0.02, length / 10.0))
  envelope.gain.linear_ramp_to_value_at_time(0.6, start + length * 0.7)
  envelope.gain.linear_ramp_to_value_at_time(0, start + length)

  // Leaves soak up the overtones of a distant call.
  leaves = BiquadFilterNode(context, type: :lowpass, frequency: note.from * 4.0)
  tone.connect(leaves)
  leaves.connect(envelope)
  tone.start(start)
  tone.stop(start + length)
  envelope
}

fn seconds(milliseconds: Int) -> F64 { F64(milliseconds) / 1000.0 }

table wave(voice: Voice) -> OscillatorType {
  :whistle        => :sine
  :hoot or :knock => :triangle
  :bark           => :sawtooth
  :buzz           => :square
}

table loudness(voice: Voice) -> F64 {
  :hoot or :knock   => 0.4
  :whistle or :bark => 0.22
  :buzz             => 0.1
}
