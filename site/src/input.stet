// The pointers and keys that the player is using now.
import ./controls { Arrow, Controls }
import ./duet { Stance }
import ./walk { Aim }

var in_use = Controls()

pub fn aim() -> Aim { @in_use.aim() }
pub fn notice(stance: Stance) { @in_use.notice(stance) }

pub fn point(id: Int, x: F64) { @in_use.point(id, x) }
pub fn lift(id: Int) { @in_use.lift(id) }
pub fn forget_position() { @in_use.forget_position() }

pub fn press(arrow: Arrow) { @in_use.press(arrow) }
pub fn release(arrow: Arrow) { @in_use.release(arrow) }

pub fn let_go() { @in_use = Controls() }

// A key that's let go in another window or on another page is never reported.
task let_go_on_leaving {
  loop {
    await Window.wait_for(["blur", "pagehide", "visibilitychange"])
    let_go()
  }
}
