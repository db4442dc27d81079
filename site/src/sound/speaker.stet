// Where the notes go. It's a port so that a test can listen in the speaker's place.
import browser
import ../siku { Piper, Pitch }
import ./voice { Valley, Voice }

pub port Speaker {
  // A browser only allows sound after a click or a key, so call this when one comes.
  wake()

  // Ends the piper's last note, and starts this one if there is one.
  play(piper: Piper, pitch: Pitch?)
}

var audio: (AudioContext, Valley)? = none
var voices = Map<Piper, Voice>()

pub data BrowserSpeaker {}

pub BrowserSpeaker is Speaker {
  fn wake(self) { start_audio() }
  fn play(self, piper: Piper, pitch: Pitch?) { change_note(piper, pitch) }
}

action start_audio() {
  overlap if running

  if @audio is none and window.supports("AudioContext") {
    made = AudioContext()
    @audio = (made, Valley(made))
  }

  // If the browser refuses, the next click or key tries again.
  if @audio is some((context, _)) {
    await context.resume() catch _ {}
  }
}

fn change_note(piper: Piper, pitch: Pitch?) {
  if @voices.swap_remove(piper) is some(last) { last.release() }
  if @audio is some((_, valley)) and pitch is some(next) {
    @voices[piper] = valley.blow(piper, next)
  }
}
