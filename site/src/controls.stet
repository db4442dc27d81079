// Works out one aim from the pointers and keys that the player is using.
import ./duet { Stance }
import ./walk { Aim }

pub type Arrow = left | right | up | down

table aim_for(arrow: Arrow) -> Aim {
  :left  => :walk_off
  :right => :lean_in
  :up    => :press_on
  :down  => :stand_still
}

type Pointer { id: Int, x: F64? }

// `present` has the ids of the pointers that are on the picture. It and `held` end with the latest.
pub type Controls {
  pointer: Pointer? = none,
  present: List<Int> = [],
  held: List<Arrow> = [],
  is_lean_promised: Bool = false,
}

pub fn Controls.new() -> Controls { Controls {} }

pub fn Controls.aim(self) -> Aim {
  if @held.last() is some(arrow) { return aim_for(arrow) }
  if @is_lean_promised { return :lean_in }
  pointer = @pointer else return :sway_back
  if pointer.x is some(x) { :toward(x) } else { :stand_still }
}

// Only the latest pointer leads, or two trembling fingers would throw you from one to the other.
pub fn Controls.point(edit self, id: Int, x: F64) {
  if not @present.has(id) { @present.push(id) }
  if @held.is_empty() and @present.last() == id { @pointer = Pointer { id, x } }
}

// The pointer's last position means nothing on a sheet of another width, so you stand still until
// it moves. If you swayed back, its slightest tremor would lean you in again for another note.
pub fn Controls.forget_position(edit self) {
  claim @aim() == (if old @aim() is :toward(_) { Aim.stand_still } else { old @aim() })

  if edit @pointer is some(pointer) { pointer.x = none }
}

pub fn Controls.lift(edit self, id: Int) {
  @present.retain(other => other != id)
  if @pointer?.id == id { @pointer = none }
}

// Even the quickest tap of the right arrow carries you as far as your note.
pub fn Controls.press(edit self, arrow: Arrow) {
  @release(arrow)
  @held.push(arrow)
  @pointer = none
  @is_lean_promised = arrow == :right
}

pub fn Controls.release(edit self, arrow: Arrow) { @held.retain(other => other != arrow) }

pub fn Controls.notice(edit self, stance: Stance) {
  if stance == :near { @is_lean_promised = false }
}

test "the latest key wins, and a nudged mouse doesn't take over from it" {
  var controls = Controls()
  controls.press(:right)
  controls.press(:left)
  controls.point(1, 500.0)
  expect controls.aim() == :walk_off
  controls.release(:left)
  expect controls.aim() == :lean_in
  controls.release(:right)
  expect controls.aim() == :sway_back
}

test "lifting one finger leaves the other in charge" {
  var controls = Controls()
  controls.point(1, 100.0)
  controls.point(2, 200.0)
  controls.lift(1)
  expect controls.aim() == :toward(200.0)
  controls.lift(2)
  expect controls.aim() == :sway_back
}

test "a pointer that has lost its position still sways you back when it's lifted" {
  var controls = Controls()
  controls.point(1, 100.0)
  controls.forget_position()
  controls.lift(1)
  expect controls.aim() == :sway_back
}
