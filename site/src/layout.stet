// Where each breath's piece lies, and how large it is. That's settled as the breath ends, from the
// notes up to it alone, so the same notes always give the same picture.
import ./art/figure
import ./art/hillside
import ./growth
import ./landscape { Landscape, Piece }
import ./performance { Performance }
import ./print/bounds { Bounds }
import ./print/drawing { Stamp }
import ./siku { Piper }
import ./sites

// One breath's ink, which left the pipes at `released`.
pub data Patch { piper: Piper, released: Int, piece: Piece }

pub fn Patch.stamp(self) -> Stamp {
  claim result.ink == :one(@piper)

  @piece.drawing.inked(@piper)
}

// The patches are in the order of the tune's notes. `taken` is the room that's no longer free.
pub type Layout {
  pub readonly plan: Landscape,
  pub readonly patches: List<Patch> = [],
  taken: List<Bounds>,
}
  claim every note, patch in @patches { (patch.piper == :pink) == (note % 2 == 0) }

pub fn Layout.new(show: Performance) -> Layout {
  width = show.walk.width
  var laid = Layout { plan: Landscape(show.seed, width), taken: figure.resting_room(width) }
  laid.catch_up(show)
  laid
}

// Lays out the breaths that have ended since the last call.
pub fn Layout.catch_up(edit self, show: Performance) {
  // Each breath gets just one piece, and those that were there stay as they were.
  claim @patches.size == max(old @patches.size, show.duet.notes_ended())
  claim every note in 0..old @patches.size { identical(@patches[note], old @patches[note]) }

  while @patches.size < show.duet.notes_ended() {
    piper = if @patches.size % 2 == 0 { Piper.pink } else { :blue }
    round = @patches.size / 2
    breath = show.duet.breaths(piper)[round]
    stood = hillside.on_path(show.stood_at(piper, round), @plan.width)
    scale = growth.scale(breath.length())
    var piece = match @plan.motif(piper, round) {
      :scenery(whole) => copy whole
      :mountain(whole, foot) => whole.grown(foot, scale)
      :small(thing, own_scale) => {
        site = sites.nearest_free(@plan.sites(thing, own_scale * scale), @taken, stood)
        @taken.push(site.bounds)
        drawing = thing.drawing().facing(site.side).placed(site.at, scale: site.scale)
        Piece { depth: :small, heart: site.at, drawing }
      }
    }

    piece.drawing = piece.drawing.darkened(weight(breath.length()))
    @patches.push(Patch { piper, released: breath.end, piece })
  }
}

// A breath has no patch until it has ended.
pub fn Layout.patch(self, piper: Piper, round: Int) -> read Patch? {
  @patches.get(2 * round + Int(piper))
}

// A hoot prints paler than a full note does, and a long breath prints darker.
table weight(milliseconds: Int) -> Int {
  0..=249    => -1
  250..=1799 => 0
  else       => 1
}
