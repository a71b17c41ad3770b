// The speaker, which is a port so that tests can listen to it.
import browser
import ./band { BarCount }
import ./song { carried_over }
import ./synth { sample_rate }

// A place in a loop is a fraction of its length, from 0 up to 1.
pub port Speaker {
  // Plays the samples round and round. Returns false if the browser can't make sound.
  start_loop(samples: [F32], bars: BarCount) -> Bool

  // Changes what's looping, and keeps its bar and beat if the new loop reaches that far.
  swap_loop(samples: [F32], bars: BarCount)
  seek(place: F64)
  place() -> F64
  stop()
  play_once(samples: [F32])
}

pub data WebAudio {}

pub WebAudio is Speaker {
  fn start_loop(self, samples: [F32], bars: BarCount) -> Bool {
    context = open_context() else return false
    replace_loop(context, buffer_of(samples), bars, 0.0)
    true
  }

  fn swap_loop(self, samples: [F32], bars: BarCount) {
    if speaker.playing is some(it) {
      // The old loop plays on while the buffer is filled, so its place is read after that.
      buffer = buffer_of(samples)
      replace_loop(it.context, buffer, bars, carried_over(place_in_loop(), it.bars, bars))
    }
  }

  fn seek(self, place: F64) {
    if speaker.playing is some(it) { replace_loop(it.context, it.buffer, it.bars, place) }
  }

  fn place(self) -> F64 { place_in_loop() }

  fn stop(self) { stop_loop() }

  fn play_once(self, samples: [F32]) {
    context = open_context() else return
    source = AudioBufferSourceNode(context, buffer: buffer_of(samples))
    source.connect(context.destination)
    source.start()
  }
}

// `began_at` is the time on the audio clock when the loop was, or would have been, at its top.
data Loop {
  context: AudioContext,
  source: AudioBufferSourceNode,
  buffer: AudioBuffer,
  bars: BarCount,
  began_at: F64,
}

var audio: AudioContext? = none
var playing: Loop? = none

// A browser allows sound only after a click or a key press, so the context is made on first use.
fn open_context() -> AudioContext? {
  if @audio is none and window.supports("AudioContext") { @audio = AudioContext() }
  context = try @audio
  if context.state != :running { wake(context) }
  context
}

// A browser may suspend the sound by itself, as it does for a phone call.
action wake(context: AudioContext) {
  restart if running

  await context.resume()
}

fn replace_loop(context: AudioContext, buffer: AudioBuffer, bars: BarCount, place: F64) {
  source = AudioBufferSourceNode(context, buffer: buffer, loop_value: true)
  source.connect(context.destination)
  offset = place * buffer.duration
  next = Loop { context, source, buffer, bars, began_at: context.current_time - offset }
  stop_loop()
  source.start(0, offset)
  @playing = next
}

fn stop_loop() {
  if @playing is some(it) { it.source.stop() }
  @playing = none
}

fn place_in_loop() -> F64 {
  it = @playing else return 0.0
  laps = (it.context.current_time - it.began_at) / it.buffer.duration
  laps - laps.floor()
}

fn buffer_of(samples: [F32]) -> AudioBuffer {
  buffer = AudioBuffer(length: samples.size, sample_rate: sample_rate)
  buffer.copy_to_channel(samples, 0)
  buffer
}
