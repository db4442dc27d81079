// The canvas, with its pointer and its frames, which are the page's clock.
import browser
import ./easel { Easel, measure }
import ./guide
import ./input
import ./print/sheet
import ./session

// A hidden tab gets no frames, so a longer gap than this many milliseconds counts as a pause.
const longest_frame = 250

// Time passes in steps no longer than this, so that a slow screen gives the same music.
const longest_step = 10

// The easel keeps its ink from one frame to the next, until this asks for it to be set up afresh.
var is_ink_dropped = false

pub fn drop_ink() { @is_ink_dropped = true }

fn animate(canvas: HTMLCanvasElement) {
  // A browser that loses its GPU wipes every canvas, including the easel's plates and inks.
  canvas.on_contextrestored(_ => drop_ink())
  var stand = set_up(canvas)
  var last_frame = (await Window.next_frame()).round()
  loop {
    if @is_ink_dropped or measure(canvas) != stand.fit { stand = set_up(canvas) }
    stand.paint(session.show, session.on_stage)
    now = (await Window.next_frame()).round()
    pass_time((now - last_frame).to_int_clamped(0, longest_frame))
    last_frame = now
  }
}

fn set_up(canvas: HTMLCanvasElement) -> Easel {
  @is_ink_dropped = false
  fit = measure(canvas)
  if fit.width != session.show.walk.width {
    input.forget_position()
    session.fit_to(fit.width)
  }

  Easel(canvas, fit, session.show)
}

fn pass_time(milliseconds: Int) {
  // After a reload she may owe you an answer, which has to wait until it can be heard.
  if not session.has_begun and not session.is_blank() { return }

  for done in 0..milliseconds by longest_step {
    session.advance(min(milliseconds - done, longest_step), input.aim())
    input.notice(session.show.walk.stance)
  }
}

// Until the player begins, a passing pointer mustn't start the tune.
fn follow_pointer(event: PointerEvent) {
  if session.has_begun {
    input.point(event.id, sheet.across(event.x, event.width, event.height))
  }
}

// A press only begins the tune as it ends, since a browser allows no sound until a finger lifts.
pub view Picture() {
  <canvas
    id="picture"
    role="img"
    aria-label={guide.description(session.show.duet, session.show.setting)}
    on.mount={await animate(element)}
    on.pointerdown={follow_pointer(event)}
    on.pointerup={session.begin()}
    on.pointermove={follow_pointer(event)}
    on.pointerleave={input.lift(event.id)}
  ></canvas>
}
