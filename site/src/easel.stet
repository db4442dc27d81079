// Keeps the page's canvas the right size, and paints each frame on it.
import browser
import ./drift
import ./duet { Duet }
import ./layout { Layout }
import ./performance { Performance }
import ./print/bounds { Bounds }
import ./print/caption { Caption }
import ./print/press { Press }
import ./print/sheet
import ./scene

// More pixels than this to a unit would cost time, and add nothing to a grainy print.
const finest_scale = 1.6

// The sheet's width in units, and how many pixels there are to each.
pub data Fit { width: F64, scale: F64 }

pub fn measure(canvas: HTMLCanvasElement) -> Fit {
  (across, down) = (F64(canvas.client_width), F64(canvas.client_height))
  scale = sheet.scale_in(across, down) * window.device_pixel_ratio
  Fit { width: sheet.width_for(across, down), scale: scale.clamp(0.2, finest_scale) }
}

// The backdrop is too slow to print in every frame, so it's kept on a canvas of its own.
type Plate { pen: CanvasRenderingContext2D, landings: Int? = none }

// An easel serves one performance at one size. `dry` has the ink that has finished spreading, and
// `wet` also has the ink that hasn't.
pub type Easel {
  pub readonly fit: Fit,
  pen: CanvasRenderingContext2D,
  press: Press,
  laid: Layout,
  dry: Plate,
  wet: Plate,
}

pub fn Easel.new(canvas: HTMLCanvasElement, fit: Fit, show: Performance) -> Easel {
  canvas.width = (fit.width * fit.scale).round()
  canvas.height = (sheet.height * fit.scale).round()
  Easel {
    fit,
    pen: canvas.get_context("2d") else panic("the canvas has no other context"),
    press: Press(fit.scale),
    laid: Layout(show),
    dry: Plate { pen: press.new_canvas(canvas.width, canvas.height) },
    wet: Plate { pen: press.new_canvas(canvas.width, canvas.height) },
  }
}

// The ink is that of `show`, and the pipers are those of `on_stage`, which differs in an encore.
pub fn Easel.paint(edit self, show: Performance, on_stage: Performance) {
  @laid.catch_up(show)
  @update_plates(show.duet)
  @pen.draw_image(@dry.pen.canvas, 0, 0)
  @paint_wet_ink(scene.wet_streaks(show.duet, @laid))
  @press.print(@pen, scene.aloft(show, @laid))
  @press.print(@pen, scene.foreground(on_stage))
  @press.print(@pen, scene.stepping_stone(show))
}

// The finished print and its caption, on a canvas of its own, whatever the pipers on the page are
// doing.
pub fn fair_copy(finished: Performance, fit: Fit, caption: Caption) -> HTMLCanvasElement {
  canvas = document.create_element("canvas")
  var show = finished
  show.fit_to(fit.width)
  show = show.come_to_rest()
  var stand = Easel(canvas, fit, show)
  stand.paint(show, show)
  caption.below(canvas, stand.press)
}

fn Easel.update_plates(edit self, duet: Duet) {
  dry_time = duet.now - drift.spreading_time

  // Often the wet plate is just what the dry one has to become.
  if @wet.landings == scene.landings(duet, dry_time) { @dry = replace(edit @wet, @dry) }
  @dry = @brought_up_to(@dry, duet, dry_time)
  if @dry.landings != scene.landings(duet, duet.now) { @wet = @brought_up_to(@wet, duet, duet.now) }
}

fn Easel.brought_up_to(self, plate: Plate, duet: Duet, time: Int) -> Plate {
  landings = scene.landings(duet, time)
  if plate.landings != landings {
    press.clear(plate.pen)
    @press.print(plate.pen, scene.backdrop(duet, @laid, time))
  }

  Plate { pen: plate.pen, landings }
}

// Streaks end on whole pixels, since a soft edge would blend the new ink with the old into purple.
fn Easel.paint_wet_ink(self, streaks: [Bounds]) {
  if streaks.is_empty() { return }
  @pen.save()
  @pen.begin_path()
  for streak in streaks {
    (left, top) = (@pixel(streak.left), @pixel(streak.top))
    @pen.rect(left, top, @pixel(streak.right) - left, @pixel(streak.bottom) - top)
  }

  @pen.clip()
  @pen.draw_image(@wet.pen.canvas, 0, 0)
  @pen.restore()
}

fn Easel.pixel(self, units: F64) -> F64 { (units * @fit.scale).round() }
