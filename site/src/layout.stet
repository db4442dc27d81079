// Where each breath's piece lies, and how large it is. That's settled as the breath ends, from the
// notes up to it alone, so the same notes always give the same picture.
import ./art/hillside
import ./drift
import ./growth
import ./keepsakes
import ./landscape { Landscape, Piece }
import ./performance { Performance }
import ./placement { Placement }
import ./print/bounds { Bounds }
import ./print/drawing { Stamp }
import ./print/outline { Point }
import ./siku { Piper }
import ./walk { away_gap, near_gap }

// One breath's ink, which left the pipes at `released`. If it was yours, and ended a moment that
// made a bird, that settles on `perch`.
pub data Patch { piper: Piper, released: Int, piece: Piece, perch: Placement? }

pub fn Patch.stamp(self) -> Stamp {
  claim result.ink == :one(@piper)

  is_fine = @piece.depth is :small | :salt | :waterfall | :bridge
  Stamp { ..@piece.drawing.inked(@piper), is_fine }
}

// The patches are in the order of the tune's notes.
pub type Layout { pub readonly plan: Landscape, pub readonly patches: List<Patch> = [] }
  claim every note, patch in @patches { (patch.piper == :pink) == (note % 2 == 0) }

pub fn Layout.new(show: Performance) -> Layout {
  var laid = Layout { plan: Landscape(show.setting, show.seed, show.walk.width) }
  laid.catch_up(show)
  laid
}

// Lays out the breaths that have ended since the last call.
pub fn Layout.catch_up(edit self, show: Performance) {
  // Each breath gets just one piece, and those that were there stay as they were.
  claim @patches.size == max(old @patches.size, show.duet.notes_ended())
  claim every note in 0..old @patches.size { identical(@patches[note], old @patches[note]) }

  while @patches.size < show.duet.notes_ended() {
    piper = if @patches.size % 2 == 0 { Piper.pink } else { :blue }
    round = @patches.size / 2
    released = show.duet.breaths(piper)[round].end
    perch = if piper == :pink { @perch_for(show, round) } else { none }
    @patches.push(Patch { piper, released, piece: @piece_for(show, piper, round), perch })
  }
}

fn Layout.piece_for(self, show: Performance, piper: Piper, round: Int) -> Piece {
  length = show.duet.breaths(piper)[round].length()
  scale = growth.scale(length)
  piece = match @plan.motif(piper, round) {
    :scenery(whole) => copy whole
    :mountain(whole, foot) => whole.grown(foot, scale)
    :small(thing) => {
      stood = hillside.on_path(show.stood_at(piper, round), @plan.width)
      chosen = placement.nearest_free(@plan.placements(thing, scale), @taken(), stood)
      drawing = thing.drawing().facing(chosen.side).placed(chosen.at, scale: chosen.scale)
      Piece { depth: :small, heart: chosen.at, drawing }
    }
  }

  Piece { ..piece, drawing: piece.drawing.darkened(weight(length)) }
}

// A shared moment ends with your note. Hers goes on, and she may walk as she plays it, so where she
// stood can have no part in this.
fn Layout.perch_for(self, show: Performance, round: Int) -> Placement? {
  if not keepsakes.is_bird(round) or round >= show.duet.answers.size { return none }
  size = keepsakes.scale(try show.duet.overlap(round)) * @plan.size.pow(0.75)
  between = hillside.on_path(show.stood_at(:pink, round) + (near_gap + away_gap) / 4.0, @plan.width)
  from = between - Point(0, drift.gathering_height)
  offers = keepsakes.bird_placements(@plan.perches, @plan.width, size, from)
  placement.nearest_free(offers, @taken(), from)
}

// The room that's no longer free. Things may touch on the narrowest sheet, and stand further apart
// on a wider one.
fn Layout.taken(self) -> List<Bounds> {
  elbow_room = @plan.width / 100.0 - 7.0
  var found = copy @plan.reserved
  for patch in @patches {
    if patch.perch is some(perch) { found.push(perch.bounds) }
    if patch.piece.depth != :small { continue }
    room = patch.piece.drawing.bounds()
    found.push(Bounds { ..room, left: room.left - elbow_room, right: room.right + elbow_room })
  }

  found
}

// A breath has no patch until it has ended.
pub fn Layout.patch(self, piper: Piper, round: Int) -> read Patch? {
  @patches.get(2 * round + Int(piper))
}

// A hoot prints paler than a full note does, and a long breath prints darker.
table weight(milliseconds: Int) -> Int {
  0..=249    => -1
  250..=1799 => 0
  else       => 1
}
