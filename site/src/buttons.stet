// The buttons under the picture.
import browser
import icons { Icon }
import widgets/dialog
import ./easel { Fit }
import ./performance { Performance }
import ./print/caption { Caption }
import ./session
import ./signing
import ./sound/listener

// What tells one saved print from another, apart from the birds' hovering.
data Order { seed: Int, fit: Fit, caption: Caption }

var last_order: Order? = none

fn save_print() {
  // Not every browser takes the focus from the field when a button is pressed.
  signing.end_edit()
  fit = easel.measure(document.element("canvas#picture"))
  order = Order { seed: session.show.seed, fit, caption: signing.caption() }

  // A double click gives one file, and so does a key that's held down.
  if download.running and @last_order == order { return }
  @last_order = order
  download(session.show, order)
}

// Files come in the order of their presses, so the last has the latest words.
action download(show: Performance, order: Order) {
  queue if running

  canvas = easel.fair_copy(show, order.fit, order.caption)
  picture = await canvas.blob("image/png") else panic("the picture is never empty")
  Files.download(File([picture], "breathe-while-i-play-{order.seed}.png", type: "image/png"))
}

pub view Buttons() {
  <div class="buttons">
    if session.is_ready_to_save {
      <button class="primary" on.click={save_print()}>"Save print"</button>
      <button on.click={session.toggle_encore()}>
        if session.is_replaying { "Stop" } else { "Listen" }
      </button>
    }
    if session.has_begun {
      <button on.click={session.ask_for_new_tune()}>"New tune"</button>
    }
    <button aria-label="Sound" aria-pressed={listener.is_on} on.click={listener.toggle()}>
      <Icon name={if listener.is_on { icons.volume_2 } else { icons.volume_x }}/>
    </button>
  </div>
  <dialog.ConfirmDialog/>
}
