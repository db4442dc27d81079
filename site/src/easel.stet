// Keeps the page's canvas the right size, and paints each frame on it.
import browser
import ./landscape { Landscape }
import ./performance { Performance }
import ./print/press { Press }
import ./print/sheet
import ./scene

// More pixels than this to a unit would cost time, and add nothing to a grainy print.
const finest_scale = 1.6

// The sheet's width in units, and how many pixels there are to each.
pub data Fit { width: F64, scale: F64 }

pub fn measure(canvas: HTMLCanvasElement) -> Fit {
  (across, down) = (F64(canvas.client_width), F64(canvas.client_height))
  scale = sheet.scale_in(across, down) * window.device_pixel_ratio
  Fit { width: sheet.width_for(across, down), scale: scale.clamp(0.2, finest_scale) }
}

pub type Easel {
  pub readonly fit: Fit,
  pen: CanvasRenderingContext2D,
  press: Press,
  plan: Landscape,
}

pub fn Easel.new(canvas: HTMLCanvasElement, fit: Fit, seed: Int) -> Easel {
  canvas.width = (fit.width * fit.scale).round()
  canvas.height = (sheet.height * fit.scale).round()
  pen = canvas.get_context("2d") else panic("the canvas has no other context")
  Easel { fit, pen, press: Press(fit.scale), plan: Landscape(seed, fit.width) }
}

pub fn Easel.paint(self, show: Performance) {
  press.clear(@pen)
  @press.print(@pen, scene.backdrop(show, @plan))
  @press.print(@pen, scene.foreground(show))
}
