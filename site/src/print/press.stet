// Prints stamps on a canvas. This is the only code that puts color there.
import browser
import ../siku { Piper }
import ./drawing { Shape, Stamp, Tone }
import ./grain

// The two inks miss each other by twice this much, in the sheet's units.
const slip = 1.5

// A pattern for each tone of each ink. `glaze` is the blue without its paper, to lay over pink.
pub type Press {
  pub readonly scale: F64,
  pink: List<CanvasPattern>,
  blue: List<CanvasPattern>,
  glaze: List<CanvasPattern>,
}

// `scale` is how many pixels there are to one of the sheet's units.
pub fn Press.new(scale: F64) -> Press {
  Press {
    scale,
    pink: patterns(:pink, grain.paper, scale),
    blue: patterns(:blue, grain.paper, scale),
    glaze: patterns(:blue, grain.white, scale),
  }
}

fn patterns(piper: Piper, ground: [F64], scale: F64) -> List<CanvasPattern> {
  Tone.all.map(tone => {
    tile = grain.tile(piper, tone, ground, scale)
    pen = new_canvas(tile.side, tile.side)
    pen.put_image_data(ImageData(Uint8ClampedArray(tile.pixels), tile.side), 0, 0)
    pen.create_pattern(pen.canvas, "repeat") else panic("a tile is never empty")
  })
}

// A canvas that isn't on the page.
pub fn new_canvas(width: Int, height: Int) -> CanvasRenderingContext2D {
  canvas = document.create_element("canvas")
  canvas.width = width
  canvas.height = height
  canvas.get_context("2d") else panic("a new canvas has a 2D context")
}

pub fn clear(pen: CanvasRenderingContext2D) {
  load_paper(pen)
  pen.fill_rect(0, 0, pen.canvas.width, pen.canvas.height)
}

pub fn Press.print(self, pen: CanvasRenderingContext2D, stamps: [Stamp]) {
  pen.line_cap = :round
  pen.line_join = :round
  for stamp in stamps {
    // Where a stroke crosses itself, Chromium can leave a trace of the ink under it. A fine mark
    // has its paper cleared once for each of its inks.
    miss = if stamp.is_fine and stamp.ink is :both(_) { slip } else { 0.0 }
    @knock_out(pen, stamp, miss)
    if stamp.is_fine { @knock_out(pen, stamp, -miss) }
    match stamp.ink {
      :one(:pink) => @roll(pen, stamp.drawing.shapes, @pink, 0.0)
      :one(:blue) => @roll(pen, stamp.drawing.shapes, @blue, 0.0)
      :both(_) => @overprint(pen, stamp.drawing.shapes)
    }
  }
}

// Prints what's on a stencil in one ink, `top` pixels down. Only its shading
// is kept, or an emoji would bring colors of its own.
pub fn Press.letter(
  self,
  pen: CanvasRenderingContext2D,
  stencil: CanvasRenderingContext2D,
  piper: Piper,
  top: Int,
) {
  (width, height) = (stencil.canvas.width, stencil.canvas.height)
  var pixels = stencil.get_image_data(0, 0, width, height).data.list()
  for at in 0..pixels.size by 4 {
    pixels[at + 3] = grain.ink_for(pixels[at], pixels[at + 1], pixels[at + 2], pixels[at + 3])
  }

  inked = new_canvas(width, height)
  inked.put_image_data(ImageData(Uint8ClampedArray(pixels), width), 0, 0)
  inked.global_composite_operation = :source_in
  inked.fill_style = (if piper == :pink { @pink } else { @blue })[Int(Tone.double)]
  inked.fill_rect(0, 0, width, height)
  pen.draw_image(inked.canvas, 0, top)
}

// The halo is always wider than a pixel, or the soft edges of the two inks would blend into purple.
fn Press.knock_out(self, pen: CanvasRenderingContext2D, stamp: Stamp, offset: F64) {
  halo = max(stamp.halo * @scale, 1.5)
  load_paper(pen)
  for shape in stamp.drawing.shapes {
    @trace_shape(pen, shape, offset)
    pen.line_width = 2.0 * halo + (if shape.form is :line(width) { width * @scale } else { 0.0 })
    pen.stroke()

    // One ink hides what's under it, but a glaze doesn't.
    if shape.form is :area and stamp.ink is :both(_) { pen.fill() }
  }
}

fn Press.overprint(self, pen: CanvasRenderingContext2D, shapes: [Shape]) {
  inked = shapes.filter(shape => shape.tone != :paper)
  @roll(pen, inked, @pink, -slip)
  pen.global_composite_operation = :multiply
  @roll(pen, inked, @glaze, slip)
  pen.global_composite_operation = :source_over
  @roll(pen, shapes.filter(shape => shape.tone == :paper), @pink, 0.0)
}

fn Press.roll(
  self,
  pen: CanvasRenderingContext2D,
  shapes: [Shape],
  ink: [CanvasPattern],
  offset: F64,
) {
  for shape in shapes {
    @trace_shape(pen, shape, offset)
    match shape.form {
      :area => {
        pen.fill_style = ink[Int(shape.tone)]
        pen.fill()
      }
      :line(width) => {
        pen.stroke_style = ink[Int(shape.tone)]
        pen.line_width = width * @scale
        pen.stroke()
      }
    }
  }
}

// This scales the points and not the pen, which would blur the grain.
fn Press.trace_shape(self, pen: CanvasRenderingContext2D, shape: Shape, offset: F64) {
  pen.begin_path()
  for point in shape.points {
    pen.line_to((point.x + offset) * @scale, (point.y + offset) * @scale)
  }

  if shape.form is :area { pen.close_path() }
}

fn load_paper(pen: CanvasRenderingContext2D) {
  color = "rgb({grain.paper[0]} {grain.paper[1]} {grain.paper[2]})"
  pen.fill_style = color
  pen.stroke_style = color
}
