import ./performance { Performance }
import ./helpers/play { hold }

type Finger = thumb | index | middle
type Touch = move(Finger, x: u8) | lift(Finger)

test "only the finger that came down last can move you" (touches: List<Touch>) {
  var controls = Controls(), landed_at = Map<Finger, Int>()
  for time, touch in touches {
    var expected = controls.aim()
    match touch {
      :move(finger, x) => {
        if not landed_at.has(finger) { landed_at[finger] = time }
        if landed_at.get(finger) == landed_at.values().max() { expected = :toward(F64(x)) }
        controls.point(Int(finger), F64(x))
      }
      :lift(finger) => {
        if landed_at.get(finger) == landed_at.values().max() { expected = :sway_back }
        _ = landed_at.swap_remove(finger)
        controls.lift(Int(finger))
      }
    }

    expect controls.aim() == expected
  }
}

fn aim_of(arrow: Arrow) -> Aim {
  var controls = Controls()
  controls.press(arrow)
  controls.aim()
}

// Holds the key for two seconds at a time, and breathes in between.
fn leads_her_to(arrow: Arrow, x: F64) -> Bool {
  var show = Performance(7, 1600.0)
  for time in 0..20_000 by 10 {
    if show.walk.her.is_near(x, 2.0) { return true }
    show.advance(10, if time % 3000 < 2000 { aim_of(arrow) } else { :sway_back })
  }

  false
}

test "wherever a pointer can lead her, so can a key" (x: u8) {
  var show = Performance(7, 1600.0)
  hold(edit show, :toward(F64(x) * 7.0), 8000)
  expect Arrow.all.any(arrow => leads_her_to(arrow, show.walk.her))
}

fn moment_shared(aim: Aim, milliseconds: Int) -> Int {
  var show = Performance(7, 1600.0)
  hold(edit show, :lean_in, 600)
  hold(edit show, :sway_back, 200)
  hold(edit show, aim, milliseconds)
  hold(edit show, :sway_back, 1000)
  show.duet.overlap(0)?.length() else 0
}

test "however long a pointer can linger, so can a key" (ticks: u8) {
  pointed = moment_shared(:toward(741.0), 10 * Int(ticks))
  expect Arrow.all.any(arrow => moment_shared(aim_of(arrow), 10 * Int(ticks)) == pointed)
}
