// The buttons under the picture.
import browser
import icons { Icon }
import widgets/dialog
import ./easel
import ./session
import ./signing
import ./sound/listener

action ask_for_new_tune() {
  skip if running

  // The question would swallow the release of a key that's being held.
  session.let_go()
  if session.is_blank() or await is_sure_to_leave() { session.start_new_tune() }
}

// The question was about the performance that was given up.
task drop_question_when_overtaken {
  restart on session.times_overtaken

  ask_for_new_tune.stop()
}

// This asks even after a save, since a page can't tell whether its download was kept.
fn is_sure_to_leave() -> Bool {
  (title, reminder, decline) = if session.show.duet.is_finished() {
    ("Leave this print behind?", "Unless you have saved it, it will be gone.", "Keep it")
  } else {
    (
      "Leave this print unfinished?",
      "She can keep your place for as long as you like.",
      "Keep playing",
    )
  }

  detail = "{reminder} A new tune starts on a clean sheet."
  await dialog.confirm(title, detail: detail, accept: "Start again", decline: decline)
}

action save_print() {
  skip if running

  // Not every browser takes the focus from the field when a button is pressed.
  signing.end_edit()
  name = "breathe-while-i-play-{session.show.seed}.png"
  fit = easel.measure(document.element("canvas#picture"))
  canvas = easel.fair_copy(session.show, fit, signing.caption())
  picture = await canvas.blob("image/png") else panic("the picture is never empty")
  Files.download(File([picture], name, type: "image/png"))
}

pub view Buttons() {
  <div class="buttons">
    if session.is_ready_to_save {
      <button class="primary" on.click={save_print()}>"Save print"</button>
      <button on.click={session.toggle_encore()}>
        if session.is_replaying { "Stop" } else { "Listen" }
      </button>
    }
    if session.has_begun { <button on.click={ask_for_new_tune()}>"New tune"</button> }
    <button aria-label="Sound" aria-pressed={listener.is_on} on.click={listener.toggle()}>
      <Icon name={if listener.is_on { icons.volume_2 } else { icons.volume_x }}/>
    </button>
  </div>
  <dialog.ConfirmDialog/>
}
