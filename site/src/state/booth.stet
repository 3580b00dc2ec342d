// Recording a take, from asking for the microphone until it's off again.
import widgets/toasts
import ../rules/takes { longest_take }
import ./microphone { Microphone }
import ./player
import ./taking

pub data Session { passage: Int, script: Text, has_begun: Bool = false, elapsed: Int = 0 }

pub var session: Session? = none

live is_asking = @session is some(current) and not current.has_begun
live is_recording = @session is some(current) and current.has_begun

pub fn start(passage: Int, script: Str) {
  player.pause()
  @session = Session { passage, script }
  capture()
}

// This is never stopped, or a microphone that's allowed after a Cancel would be left on.
action capture() {
  queue if running

  if not @is_asking { return }
  answer = await Microphone.open()
  if not @is_asking { return Microphone.close() }
  match answer {
    :on => @session = @session.map(asked => Session { ..asked, has_begun: true })
    :blocked => return give_up("The microphone is blocked. Allow it for this page, and try again.")
    else => return give_up("No microphone could be started.")
  }

  began = Clock.monotonic()
  while @is_recording and Microphone.is_on() {
    elapsed = min((Clock.monotonic() - began).ms(), longest_take)
    @session = @session.map(current => Session { ..current, elapsed })
    if elapsed == longest_take { break }
    await sleep(100ms)
  }

  Microphone.close()
  heard = await Microphone.recording()
  if not @is_recording { return }
  :recorded(bytes) = heard else return give_up("Recording stopped, because the microphone failed.")
  done = @session.take() else return
  toasts.show("Recording stopped.")
  taking.add(done.passage, done.script, Files.from_bytes("take", "", bytes), is_live: true)
}

fn give_up(reason: Str) {
  @session = none
  toasts.show(reason, kind: :warning)
}

pub fn stop() {
  if @is_recording { Microphone.close() } else { cancel() }
}

pub fn cancel() {
  @session = none
  Microphone.close()
  toasts.show("Recording canceled.")
}
