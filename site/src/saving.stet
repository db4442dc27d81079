// Save print. A file takes a second or so to make, so each press joins a queue, with the print and
// the words as they were at that press.
import browser
import ./easel { Fit }
import ./performance { Performance }
import ./print/caption { Caption }
import ./session
import ./signing

// What tells one saved print from another, apart from the birds' hovering.
data Order { seed: Int, fit: Fit, caption: Caption }

var last_order: Order? = none

pub fn save_print() {
  // Not every browser takes the focus from the field when a button is pressed.
  signing.end_edit()
  fit = easel.measure(document.element("canvas#picture"))
  order = Order { seed: session.show.seed, fit, caption: signing.caption() }

  // A double click gives one file, and so does a key that's held down.
  if download.running and @last_order == order { return }
  @last_order = order
  download(session.show, order)
}

// Files come in the order of their presses, so the last has the latest words.
action download(show: Performance, order: Order) {
  queue if running

  canvas = easel.fair_copy(show, order.fit, order.caption)
  picture = await canvas.blob("image/png") else panic("the picture is never empty")
  Files.download(File([picture], "breathe-while-i-play-{order.seed}.png", type: "image/png"))
}
