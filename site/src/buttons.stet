// The buttons under the picture.
import icons { Icon }
import widgets/dialog
import ./saving
import ./session
import ./sound/listener

pub view Buttons() {
  <div class="buttons">
    if session.is_ready_to_save {
      <button class="primary" on.click={saving.save_print()}>"Save print"</button>
      <button on.click={session.toggle_encore()}>
        if session.is_replaying { "Stop" } else { "Listen" }
      </button>
    }
    if session.has_begun {
      <button on.click={session.ask_for_new_tune()}>"New tune"</button>
    }
    <button aria-label="Sound" aria-pressed={listener.is_on} on.click={listener.toggle()}>
      <Icon name={if listener.is_on { icons.volume_2 } else { icons.volume_x }}/>
    </button>
  </div>
  <dialog.ConfirmDialog/>
}
