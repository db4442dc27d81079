type Finger = thumb | index | middle
type Touch = move(Finger, x: u8) | lift(Finger)

test "only the finger that came down last can move you" (touches: List<Touch>) {
  var controls = Controls(), landed_at = Map<Finger, Int>()
  for time, touch in touches {
    var expected = controls.aim()
    match touch {
      :move(finger, x) => {
        if not landed_at.has(finger) { landed_at[finger] = time }
        if landed_at.get(finger) == landed_at.values().max() { expected = :toward(F64(x)) }
        controls.point(Int(finger), F64(x))
      }
      :lift(finger) => {
        if landed_at.get(finger) == landed_at.values().max() { expected = :sway_back }
        _ = landed_at.swap_remove(finger)
        controls.lift(Int(finger))
      }
    }

    expect controls.aim() == expected
  }
}
