// Keeps the speaker playing whatever the pipers are.
import ../session
import ../siku { Piper, Pitch }
import ./speaker { Speaker }

pub var is_on = true

// A hidden tab gets no frames, so a note that was sounding would never end.
var is_visible = true

// The count tells a note from the one before it, which may have had the same pitch.
data Note { count: Int, pitch: Pitch }

live pink_note = audible(:pink)
live blue_note = audible(:blue)

fn audible(piper: Piper) -> Note? {
  if not @is_on or not @is_visible { return none }
  duet = session.on_stage.duet
  Note { count: duet.breaths(piper).size, pitch: try duet.sounding(piper) }
}

pub fn toggle() {
  @is_on = not @is_on
  wake()
}

pub fn wake() {
  if @is_on { Speaker.wake() }
}

task play_pink {
  restart on @pink_note

  Speaker.play(:pink, @pink_note?.pitch)
}

task play_blue {
  restart on @blue_note

  Speaker.play(:blue, @blue_note?.pitch)
}

task watch_visibility {
  loop {
    await Window.wait_for(["visibilitychange"])
    @is_visible = Window.is_visible()
  }
}
