// Listens to the page, in a test that says `with Speaker = Ear {}`.
import ../siku { Piper, Pitch }
import ../sound/speaker { Speaker }

pub data Ear {}

pub Ear is Speaker {
  fn wake(self) {}
  fn play(self, _piper: Piper, _pitch: Pitch?) {}
}

// Each start or end of a note, leaving out the two silences with which the page opens.
// `tabs.visit` opens it twice.
pub fn heard() -> Text {
  Speaker.play.calls[4..]
    .map(call => "{call.args.piper.name} {if call.args.pitch is none { "off" } else { "on" }}")
    .join(", ")
}
