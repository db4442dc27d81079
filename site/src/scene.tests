import random
import ./helpers/play { Width, hold, jerk, rock, steady, wander }
import ./print/drawing { Ink, Tone }
import ./print/outline { box }
import ./setting { Setting }
import ./helpers/geometry

fn inks(stamps: [Stamp]) -> List<Ink> { stamps.map(stamp => stamp.ink) }

test "a breath drifts as a patch, lands, spreads and stays" {
  var show = Performance(7, 1600.0)
  jerk(edit show)
  expect puffs(show, Layout(show), :pink).size == 1 and landings(show.duet, show.duet.now) == 0

  hold(edit show, :sway_back, 1000)
  expect puffs(show, Layout(show), :pink).is_empty() and landings(show.duet, show.duet.now) == 1
  expect not wet_streaks(show.duet, Layout(show)).is_empty()

  // These are the sun, the highest peak and the hillside.
  hold(edit show, :sway_back, 3000)
  expect wet_streaks(show.duet, Layout(show)).is_empty()
  expect inks(backdrop(show.duet, Layout(show), show.duet.now))
    == [:one(:pink), :one(:blue), :one(:blue)]
}

test "a longer breath prints a darker piece" {
  (milliseconds, tone) = each((300, Tone.deep), (2000, Tone.solid))
  var show = Performance(7, 1600.0)
  hold(edit show, :lean_in, milliseconds)
  hold(edit show, :sway_back, 5000)
  peak = backdrop(show.duet, Layout(show), show.duet.now)[1]
  expect peak.drawing.shapes[0].tone == tone
}

test "a whole tune prints the whole landscape, half in each ink" {
  var show = Performance(7, 1600.0)
  for _ in 0..32 { jerk(edit show) }
  hold(edit show, :sway_back, 5000)
  printed = inks(backdrop(show.duet, Layout(show), show.duet.now))
  expect printed.size == 65 and printed.count(ink => ink == :one(:pink)) == 32
}

fn overprinted_rounds(stamps: [Stamp]) -> List<Int> {
  stamps.filter_map(stamp => if stamp.ink is :both(overlap) { some(overlap.round) } else { none })
}

test "each gentle round leaves one bird or terrace, and no other round does" (moves: List<Bool>) {
  var show = Performance(7, 1600.0)
  var gentle = List<Int>()
  for round, is_gentle in moves {
    if is_gentle { rock(edit show) } else { jerk(edit show) }
    if is_gentle and round < 32 { gentle.push(round) }
  }

  hold(edit show, :sway_back, 5000)
  expect overprinted_rounds(aloft(show, Layout(show)) + foreground(show))
    == gentle.filter(round => round % 2 == 0)
  expect overprinted_rounds(backdrop(show.duet, Layout(show), show.duet.now))
    == gentle.filter(round => round % 2 == 1)
}

fn whole_sheet(show: Performance) -> List<Stamp> {
  laid = Layout(show)
  backdrop(show.duet, laid, show.duet.now) + aloft(show, laid) + foreground(show)
}

test "each shared moment has just one mark, from when it forms until after it lands" {
  var show = Performance(7, 1600.0)
  for time in 0..7000 by 10 {
    show.advance(10, if time < 4000 and time % 1000 < 400 { :lean_in } else { :sway_back })
    expect overprinted_rounds(whole_sheet(show)).sorted()
      == show.duet.overlaps().map(overlap => overlap.round)
  }

  expect show.duet.overlaps().size == 4
}

// A terrace may lose half of its length to the margin and the houses.
test "a full print shows over a third of each of its 32 marks" (
  setting: Setting,
  seed: u32,
  width: Width,
) {
  var show = Performance(seed, F64(width), setting: setting), rng = random.new(seed)

  // The tune may be played anywhere on the hillside, even in front of the terraces.
  hold(edit show, :toward(F64(width) * rng.float()), 15_000)
  show = show.from_the_top(360.0)

  // The smallest marks are mixed with the largest, which are the likeliest to hide them.
  for _ in 0..32 {
    hold(edit show, :lean_in, 400)
    hold(edit show, :toward(show.walk.her - 300.0), if rng.chance(0.3) { 100 } else { 800 })
    hold(edit show, :toward(show.walk.her - 420.0), 300)
  }

  hold(edit show, :stand_still, 2600)
  show = show.come_to_rest()
  shares = geometry.shares_of_marks(whole_sheet(show), F64(width))
  expect shares.size == 32 and shares.all(share => share > 1.0 / 3.0)
}

test "so does one that's played all over the hillside, or with the largest of everything" (
  setting: Setting,
  seed: u32,
  width: Width,
) {
  for show in [
    wander(setting, seed, F64(width)),
    steady(setting, seed, 700.0, 4600, 2600, shared: 700),
  ] {
    shares = geometry.shares_of_marks(whole_sheet(show.come_to_rest()), show.walk.width)
    expect shares.size == 32 and shares.all(share => share > 1.0 / 3.0)
  }
}

test "over a third of each terrace would show if small things covered all but its middle" (
  setting: Setting,
  seed: u16,
  width: Width,
) {
  show = steady(setting, seed, F64(width), 1000, 1000, shared: if seed % 2 == 0 { 80 } else { 700 })
  plan = Layout(show).plan
  pipers = foreground(show.come_to_rest())
  for overlap in show.duet.overlaps() {
    :terrace(wall) = plan.keepsake(overlap.round) else continue
    middle = overprint.middle_of_terrace(wall)
    var crowd = Drawing {}
    crowd.fill(box(0, 0, middle.left, 1000), :solid)
    crowd.fill(box(middle.right, 0, 3000, 1000), :solid)
    crowd.fill(box(0, 0, 3000, middle.top), :solid)
    crowd.fill(box(0, middle.bottom, 3000, 1000), :solid)
    mark = Stamp { ink: :both(overlap), drawing: terrace(wall, overlap).drawing }
    expect geometry.shares_of_marks([mark, crowd.inked(:pink)] + pipers, F64(width))[0] > 1.0 / 3.0
  }
}

test "a bird stays where it settles, though she walks on as she finishes her note" {
  var show = Performance(7, 1600.0)
  hold(edit show, :lean_in, 2500)
  hold(edit show, :walk_off, 1800)
  var still = copy show
  hold(edit show, :toward(0.0), 2000)
  hold(edit still, :toward(still.walk.her - 400.0), 2000)
  expect show.stood_at(:blue, 0) < still.stood_at(:blue, 0) - 50.0
  expect aloft(show, Layout(show)).last() == aloft(still, Layout(still)).last()
  expect overprinted_rounds(aloft(show, Layout(show))) == [0]
}

// The length of the bird and the thickness of the terrace that two rounds print.
fn mark_sizes(lingered: Int) -> (F64, F64) {
  var show = Performance(7, 1600.0)
  for _ in 0..2 {
    hold(edit show, :lean_in, 600)
    hold(edit show, :toward(720.0), lingered)
    hold(edit show, :toward(580.0), 3000)
  }

  bird = aloft(show, Layout(show))[0].drawing.points()
  printed = backdrop(show.duet, Layout(show), show.duet.now).filter(stamp => stamp.ink is :both(_))
  wall = printed[0].drawing.points()
  ((bird[0] - bird[bird.size / 2]).length(), wall[46].y - wall[15].y)
}

test "a longer moment prints a larger bird and a thicker terrace" {
  (brief, long) = (mark_sizes(100), mark_sizes(900))
  expect long.0.is_near(65.0, 0.1) and long.1.is_near(19.0, 0.1)
  expect brief.0 < 40.0 and brief.1 < 12.0
}

fn stone_x(show: Performance) -> F64 {
  points = stepping_stone(show)[0].drawing.points()
  points.sum(point => point.x) / F64(points.size)
}

test "your note begins just as you reach the stone, wherever she has followed you" (width: Width) {
  var show = Performance(7, F64(width))
  for round in 0..2 {
    while show.pink.x <= stone_x(show) {
      expect show.duet.calls.size == round
      hold(edit show, :toward(show.walk.you + 5.0), 10)
    }

    expect show.duet.calls.size == round + 1 and show.duet.phase == :calling
    for _ in 0..150 {
      hold(edit show, :walk_off, 100)
      expect (show.blue.x - stone_x(show)).is_near(235.0, 0.001)
    }
  }
}

test "the stone is in one ink, and is gone once the tune ends" {
  var show = Performance(7, 1600.0)
  for _ in 0..32 {
    expect inks(stepping_stone(show)) == [:one(:pink)]
    rock(edit show)
  }

  hold(edit show, :sway_back, 2600)
  expect stepping_stone(show).is_empty()
}

// On a narrow sheet the pipers can stand in front of all of a field, or of the nearest water.
test "some of every breath's piece shows in the landscape, in its own piper's ink" (
  setting: Setting,
  seed: u16,
  width: Width,
) {
  (yours, hers) = [(10, 2600), (3900, 10), (3900, 2600)][Int(seed) % 3]
  show = steady(setting, seed, F64(width), yours, hers)
  stamps = backdrop(show.duet, Layout(show), show.duet.now) + [sheet.margins(F64(width))]
  patches = Layout(show).patches
  expect patches.size == 64
  for note, patch in patches {
    own = patch.stamp()
    expect own.ink == :one(if note % 2 == 0 { :pink } else { :blue })
    at = stamps.find(own) else panic("note {note} printed nothing")
    expect stamps.count(stamp => stamp == own) == 1
    expect geometry.is_seen(own, stamps[at + 1..], F64(width))
  }
}
