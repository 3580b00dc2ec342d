// The way in from the microphone, behind a port so that tests can speak into it.
import browser

pub port Microphone {
  // Turns it on and starts recording, once the person has said that the page may.
  open() within forever -> on | blocked | missing

  // It goes off by itself if it's unplugged.
  is_on() -> Bool
  close()

  // What it heard, as the bytes of an audio file, once it's off.
  recording() within 10s -> recorded(List<u8>) | failed
}

var recorder: MediaRecorder? = none
var heard: File? = none

action collect(started: MediaRecorder) {
  restart if running

  @recorder = started
  @heard = none
  @heard = File([(await started.next_dataavailable()).data], "take")
}

fn release(stream: MediaStream) {
  for track in stream.get_tracks() { track.stop() }
}

pub data BrowserMicrophone {}

pub BrowserMicrophone is Microphone {
  fn open(self) -> Microphone.open {
    // A page that isn't served securely is given no devices.
    if not window.is_secure_context or not window.supports("MediaRecorder") { return :missing }

    // These are meant for calls, and would pump and clip a presenter's voice.
    plain = MediaTrackConstraints(
      auto_gain_control: false,
      echo_cancellation: false,
      noise_suppression: false,
    )

    stream = await navigator.media_devices.get_user_media(audio: plain) catch error {
      return if error.name == "NotAllowedError" { :blocked } else { :missing }
    }

    started = MediaRecorder(stream, audio_bits_per_second: 192_000)
    started.start() catch _ {
      release(stream)
      return :missing
    }

    collect(started)
    :on
  }

  fn is_on(self) -> Bool { microphone.recorder?.state is some(:recording) }

  fn close(self) {
    started = microphone.recorder else return
    if @is_on() { started.stop() }
    release(started.stream)
  }

  fn recording(self) -> Microphone.recording {
    await until not collect.running
    file = microphone.heard else return :failed
    :recorded(await Files.read_bytes(file) else return :failed)
  }
}
