// Works out how much of a stamp can still be seen, once others have been printed over it.
import ../print/drawing { Drawing, Stamp }
import ../print/outline { Point, box, mix }

// A shape hides what's inside it, if it's filled, and what's within `reach` of its outline.
type Cover { points: [Point], is_filled: Bool, reach: F64, low: Point, high: Point }

// The share of each overprinted stamp's main shape that the stamps after it leave showing.
pub fn shares_of_marks(stamps: [Stamp], width: F64) -> List<F64> {
  var in_front = List<Cover>(), shares = List<F64>()
  for stamp in reverse stamps {
    own = covers(stamp)
    if stamp.ink is :both(_) { shares.push(share_showing(own[0], in_front, width)) }
    in_front.append(own)
  }

  shares
}

// The share of all of a stamp's shapes that the ones in front of it leave showing.
pub fn share_of(stamp: Stamp, in_front: [Stamp]) -> F64 {
  bare = Stamp { ..stamp, halo: 0.0 }
  own = covers(bare)
  room = stamp.drawing.bounds()
  (low, high) = (Point(room.left, room.top), Point(room.right, room.bottom))
  nearby = covers_near(in_front, low, high)
  inked = grid(low, high).filter(point => own.any(cover => cover.hides(point)))
  F64(inked.count(point => not nearby.any(cover => cover.hides(point)))) / F64(inked.size)
}

// Whether any of a stamp is left showing on the sheet. A grid can miss small shapes, so this tries
// their corners and middles too.
pub fn is_seen(stamp: Stamp, in_front: [Stamp], width: F64) -> Bool {
  room = stamp.drawing.bounds()
  (low, high) = (Point(room.left, room.top), Point(room.right, room.bottom))
  (own, nearby) = (covers(stamp), covers_near(in_front, low, high))
  middles = own.map(cover => cover.low.toward(cover.high, 0.5))
  (grid(low, high) + stamp.drawing.points() + middles).any(point => {
    0.0 < point.x < width
      and own.any(cover => cover.hides(point))
      and not nearby.any(cover => cover.hides(point))
  })
}

fn covers_near(stamps: [Stamp], low: Point, high: Point) -> List<Cover> {
  var nearby = List<Cover>()
  for stamp in stamps {
    nearby.append(covers(stamp).filter(cover => cover.may_touch(low, high)))
  }

  nearby
}

pub fn is_under(point: Point, stamp: Stamp) -> Bool {
  covers(stamp).any(cover => cover.hides(point))
}

fn grid(low: Point, high: Point) -> List<Point> {
  List.filled_by(256, at => {
    Point(mix(low.x, high.x, F64(at % 16) / 15.0), mix(low.y, high.y, F64(at / 16) / 15.0))
  })
}

fn covers(stamp: Stamp) -> List<Cover> {
  var found = List<Cover>()
  for shape in stamp.drawing.shapes {
    reach = stamp.halo + (if shape.form is :line(width) { width / 2.0 } else { 0.0 })
    var low = shape.points[0], high = shape.points[0]
    for point in shape.points {
      low = Point(min(low.x, point.x - reach), min(low.y, point.y - reach))
      high = Point(max(high.x, point.x + reach), max(high.y, point.y + reach))
    }

    found.push(Cover { points: shape.points, is_filled: shape.form is :area, reach, low, high })
  }

  found
}

fn share_showing(mark: Cover, in_front: [Cover], width: F64) -> F64 {
  nearby = in_front.filter(cover => cover.may_touch(mark.low, mark.high))
  inked = grid(mark.low, mark.high).filter(point => mark.encloses(point))
  seen = inked.count(point => 0.0 < point.x < width and not nearby.any(cover => cover.hides(point)))
  F64(seen) / F64(inked.size)
}

fn Cover.may_touch(self, low: Point, high: Point) -> Bool {
  @low.x <= high.x and low.x <= @high.x and @low.y <= high.y and low.y <= @high.y
}

fn Cover.hides(self, point: Point) -> Bool {
  if not @may_touch(point, point) { return false }
  if @is_filled and @encloses(point) { return true }
  for at in 0..@points.size - (if @is_filled { 0 } else { 1 }) {
    if distance(point, @points[at], @points[(at + 1) % @points.size]) <= @reach { return true }
  }

  false
}

// A line that sets out from inside an outline crosses it an odd number of times.
fn Cover.encloses(self, point: Point) -> Bool {
  var crossings = 0
  for at, from in @points {
    to = @points[(at + 1) % @points.size]
    if (from.y > point.y) == (to.y > point.y) { continue }
    if point.x < mix(from.x, to.x, (point.y - from.y) / (to.y - from.y)) { crossings += 1 }
  }

  crossings % 2 == 1
}

fn distance(point: Point, from: Point, to: Point) -> F64 {
  (edge, offset) = (to - from, point - from)
  if from == to { return offset.length() }
  along = (offset.x * edge.x + offset.y * edge.y) / (edge.x * edge.x + edge.y * edge.y)
  (offset - edge * along.clamp(0.0, 1.0)).length()
}

test "a square is hidden by an area, by a wide line and by the edge of the sheet" {
  var drawing = Drawing {}
  drawing.fill(box(0, 0, 100, 100), :solid)
  drawing.fill(box(0, 0, 100, 47), :solid)
  drawing.line([Point(0, 75), Point(100, 75)], 44.0, :solid)
  stamp = drawing.inked(:pink)
  shapes = covers(stamp)
  expect share_showing(shapes[0], [], 100.0) == 1.0 and share_showing(shapes[0], [], 50.0) == 0.5
  expect share_showing(shapes[0], shapes[1..2], 100.0) == 0.5
  expect share_showing(shapes[0], shapes[1..], 100.0) == 0.0
}
