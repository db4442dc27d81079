// What's drawn on the page's canvas.
import test_tabs { BrowserTab, wait }
import ./helpers/tabs { canvas, progress, start, visit }

with test_tabs

// The paler a patch of pink is, the more green it has. Several pixels even out the grain.
fn green_at(tab: BrowserTab, x: F64, y: F64) -> Int {
  [-1.0, 0.0, 1.0].sum(step => tab.color_at(canvas(), x + step, y).g) / 3
}

// Plays a first note, and gives the columns along a row of the sky that its sun covers.
fn first_sun(tab: BrowserTab) -> List<Int> {
  tab.press("right")
  wait(3s)
  List.filled_by(25, step => 200 + 16 * step).filter(x => green_at(tab, F64(x), 88) < 200)
}

test "the sheet starts as bare paper above a blue hillside" {
  set_time_limit(2m)
  tab = visit()
  paper = tab.color_at(canvas(), 700, 100)
  expect (paper.r, paper.g, paper.b) == (250, 243, 228)
  ground = tab.color_at(canvas(), 700, 460)
  expect ground.r < ground.g < ground.b
}

test "the stone is on the path, and a note takes a step past it" {
  set_time_limit(2m)
  tab = start()
  expect tab.color_at(canvas(), 398, 439).r > 245 and green_at(tab, 398, 439) < 200
  tab.point_at(canvas(), 390, 400)
  wait(2s)
  expect progress(tab).starts_with("0 of 64")
  tab.point_at(canvas(), 395, 400)
  wait(500ms)
  expect progress(tab).starts_with("1 of 64")
}

test "your poncho is drawn where you lean, and its ink sinks as you blow" {
  set_time_limit(2m)
  tab = start()
  expect green_at(tab, 399, 345) == 243
  tab.point_at(canvas(), 420, 400)
  wait(500ms)
  expect green_at(tab, 399, 345) < 140
  wait(2500ms)
  expect 200 < green_at(tab, 399, 345) < 243
}

test "a new tune prints a new landscape" {
  set_time_limit(2m)
  tab = start()
  before = first_sun(tab)
  tab.click("New tune")
  tab.click("Start again")

  // It's night on the salt flat, and the lake is a different one when it comes round again.
  expect first_sun(tab).is_empty()
  tab.click("New tune")
  tab.click("Start again")
  tab.click("New tune")
  after = first_sun(tab)
  expect before.size >= 3 and after.size >= 3 and before != after
}
