// Everything that's on the sheet at one moment of a performance, from back to front.
import ./art/figure
import ./art/hillside
import ./landscape { Depth, Landscape }
import ./performance { Performance }
import ./print/drawing { Stamp }
import ./print/sheet
import ./siku { Piper }

pub fn backdrop(show: Performance, plan: Landscape) -> List<Stamp> {
  var layers: List<(Depth, Stamp)> = [(Depth.hillside, hillside.stamp(show.walk.width))]
  for piper in Piper.all {
    for round in 0..show.duet.breaths(piper).size {
      piece = plan.piece(piper, round)
      layers.push((piece.depth, piece.drawing.inked(piper)))
    }
  }

  layers.sorted_by(layer => Int(layer.0)).map(layer => layer.1)
}

pub fn foreground(show: Performance) -> List<Stamp> {
  width = show.walk.width
  [
    figure.stamp(:blue, show.blue, width),
    figure.stamp(:pink, show.pink, width),
    sheet.margins(width),
  ]
}
