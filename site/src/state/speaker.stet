// The way out to the loudspeaker, behind a port so that tests can hear what's played.
import browser
import ../rules/synth { Cue }

pub port Speaker {
  // Browsers allow sound only after a click or a key press, and take a moment to start it.
  wake() within 1s -> ready | silent

  // Cuts off whatever is playing or waiting to, and starts the clock for `play` again.
  hush()
  play(cue: Cue, delay: Int)
  play_take(samples: [F32], delay: Int)
  say(words: Str)
  stop_saying()
}

// Everything since the last hush goes through `gate`, and is timed from `origin`.
data Output { context: AudioContext, gate: GainNode, origin: F64 }

// A note that's due at once would lose its attack while its samples were being made.
const lead_seconds = 0.04

var output: Output? = none

fn open(context: AudioContext) {
  gate = GainNode(context)
  gate.connect(context.destination)
  @output = Output { context, gate, origin: context.current_time + lead_seconds }
}

fn Output.start(self, buffer: AudioBuffer, delay: Int) {
  source = AudioBufferSourceNode(@context, buffer: buffer)
  source.connect(@gate)
  source.start(@origin + F64(delay) / 1000.0)
}

pub data BrowserSpeaker {}

pub BrowserSpeaker is Speaker {
  fn wake(self) -> Speaker.wake {
    if speaker.output is none and window.supports("AudioContext") { open(AudioContext()) }
    context = speaker.output?.context else return :silent
    await context.resume() catch _ { return :silent }
    :ready
  }

  fn hush(self) {
    @stop_saying()
    last = speaker.output else return

    // Fading in a few milliseconds avoids a click, which could be taken for a year tick.
    last.gate.gain.set_target_at_time(0, last.context.current_time, 0.008)
    open(last.context)
  }

  fn play(self, cue: Cue, delay: Int) {
    out = speaker.output else return
    samples = cue.samples()
    buffer =
      AudioBuffer(length: samples.size, number_of_channels: 2, sample_rate: synth.sample_rate)
    if cue.side != :right { buffer.copy_to_channel(samples, 0) }
    if cue.side != :left { buffer.copy_to_channel(samples, 1) }
    out.start(buffer, delay)
  }

  // The browser sends a buffer's only channel to both ears.
  fn play_take(self, samples: [F32], delay: Int) {
    out = speaker.output else return
    buffer = AudioBuffer(length: samples.size, sample_rate: synth.sample_rate)
    buffer.copy_to_channel(samples, 0)
    out.start(buffer, delay)
  }

  fn say(self, words: Str) {
    if not window.supports("speechSynthesis") { return }
    window.speech_synthesis.cancel()
    window.speech_synthesis.speak(SpeechSynthesisUtterance(words))
  }

  fn stop_saying(self) {
    if window.supports("speechSynthesis") { window.speech_synthesis.cancel() }
  }
}
