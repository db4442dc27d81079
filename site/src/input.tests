// Playing with the pointer, fingers and keys.
import test_tabs { role, wait }
import ./helpers/hearing { Ear, heard }
import ./helpers/tabs { advice, canvas, progress, start, visit, visit_on_laptop }
import ./sound/speaker { Speaker }

with test_tabs

test "a passing pointer plays nothing until the player begins" {
  set_time_limit(2m)
  tab = visit()
  tab.point_at(canvas(), 450, 400)
  wait(1s)
  expect tab.is_visible("Begin") and progress(tab) == "0 of 64 notes played and 0 shared moments"
}

test "a pointer that leaves the picture sways you back" {
  set_time_limit(2m)
  tab = start()
  tab.point_at(canvas(), 420, 400)
  wait(500ms)
  tab.hover(role(:status))
  wait(1s)
  expect progress(tab) == "2 of 64 notes played and 1 shared moment"
}

test "a trembling pointer plays no note because the window changed size" with Speaker = Ear {} {
  set_time_limit(2m)
  tab = start()
  tab.point_at(canvas(), 420, 400)
  wait(500ms)
  tab.resize(800, 560)
  wait(750ms)
  tab.point_at(canvas(), 421, 400)
  wait(500ms)
  expect heard() == "pink on"

  // On the narrow sheet, this would point right beside her.
  tab.point_at(canvas(), 300, 400)
  wait(500ms)
  tab.resize(390, 740)
  wait(4s)
  expect heard() == "pink on, pink off, blue on, blue off"
}

test "a finger that's lifted or interrupted sways you back" {
  set_time_limit(2m)
  tab = start()
  tab.finger_down(canvas(), 430, 400)
  wait(500ms)
  tab.finger_up()
  wait(1s)
  tab.finger_down(canvas(), 430, 400)
  wait(500ms)
  expect progress(tab) == "3 of 64 notes played and 1 shared moment"
  tab.cancel_touch()
  wait(1s)
  expect progress(tab) == "4 of 64 notes played and 2 shared moments"
}

test "a thumb that rests on the picture doesn't break into your note" {
  set_time_limit(2m)
  tab = start()
  tab.finger_down(canvas(), 200, 450, finger: 1)
  tab.finger_down(canvas(), 430, 400, finger: 2)
  for tremor in [1.0, 2.0, 3.0] {
    wait(250ms)
    tab.finger_move(canvas(), 200.0 + tremor, 450, finger: 1)
    wait(250ms)
    tab.finger_move(canvas(), 430.0 + tremor, 400, finger: 2)
  }

  expect progress(tab) == "1 of 64 notes played and 0 shared moments"
}

test "the right arrow begins the tune, unless it's held with Alt or Ctrl" {
  set_time_limit(2m)
  tab = visit_on_laptop()
  for modifier in ["alt", "ctrl"] {
    tab.key_down(modifier)
    tab.key_down("right")
    wait(1s)
    tab.key_up("right")
    tab.key_up(modifier)
  }

  expect tab.is_visible("Begin") and progress(tab).starts_with("0 of 64")
  tab.key_down("right")
  wait(1s)
  tab.key_up("right")
  wait(3s)
  expect not tab.is_visible("Begin") and progress(tab).starts_with("2 of 64")
}

test "a tap of the key plays a whole round" {
  set_time_limit(2m)
  tab = start()
  tab.press("right")
  wait(1s)
  expect progress(tab) == "2 of 64 notes played and 1 shared moment"
}

test "holding the key runs you out of air, and the tune goes on after a rest" {
  set_time_limit(2m)
  tab = visit()
  tab.key_down("right")
  wait(3s)
  tab.key_repeat("right")
  expect advice(tab) == "Your poncho is nearly empty. Sway back to breathe."
  wait(2s)
  expect advice(tab) == "Out of air. Rest against her a moment, and sway back."
  tab.key_up("right")
  wait(1500ms)
  expect progress(tab) == "2 of 64 notes played and 0 shared moments"
}

test "the up arrow walks you both up the hill" {
  set_time_limit(2m)
  tab = start()
  expect tab.color_at(canvas(), 625, 395).r == 250
  tab.key_down("up")
  wait(3500ms)
  expect tab.color_at(canvas(), 625, 395).r < 235  // This is her skirt.
}

test "the down arrow has your note linger" with Speaker = Ear {} {
  set_time_limit(2m)
  tab = start()
  tab.key_down("right")
  wait(1s)
  tab.key_up("right")
  wait(250ms)
  tab.key_down("down")
  wait(500ms)
  expect heard() == "pink on, blue on"
}

test "a held key keeps to its one note while the window changes size" with Speaker = Ear {} {
  set_time_limit(2m)
  tab = start()
  tab.key_down("right")
  wait(500ms)
  tab.resize(390, 740)
  wait(750ms)
  tab.key_repeat("right")
  wait(500ms)
  expect heard() == "pink on"
  tab.key_up("right")
  wait(4s)
  expect heard() == "pink on, blue on, pink off, blue off"
}
