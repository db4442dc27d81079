// Everything that's on the sheet at one moment of a performance.
import ./art/figure
import ./art/hillside
import ./performance { Performance }
import ./print/drawing { Stamp }
import ./print/sheet

// These are in order from back to front.
pub fn stamps(show: Performance) -> List<Stamp> {
  width = show.walk.width
  [
    hillside.stamp(width),
    figure.stamp(:blue, show.blue, width),
    figure.stamp(:pink, show.pink, width),
    sheet.margins(width),
  ]
}
