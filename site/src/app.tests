import random
import test_tabs { BrowserTab, css, role, wait }
import ./helpers/hearing { Ear, heard }
import ./siku { Piper }
import ./tune
import ./helpers/tabs { advice, canvas, progress, save_print, start, visit }

with test_tabs

test "the sheet starts as bare paper above a blue hillside" {
  set_time_limit(2m)
  tab = visit()
  paper = tab.color_at(canvas(), 700, 100)
  expect (paper.r, paper.g, paper.b) == (250, 243, 228)
  ground = tab.color_at(canvas(), 700, 460)
  expect ground.r < ground.g < ground.b
}

test "a passing pointer plays nothing until the player begins" {
  set_time_limit(2m)
  tab = visit()
  tab.point_at(canvas(), 450, 400)
  wait(1s)
  expect tab.is_visible("Begin") and progress(tab) == "0 of 64 notes played and 0 shared moments"
}

test "the advice walks a new player through a round with the pointer" {
  set_time_limit(2m)
  tab = start()
  expect advice(tab) == "You are at the lake. Lean toward her to blow your first note."
  expect not tab.is_visible("Begin")
  tab.point_at(canvas(), 420, 400)
  wait(500ms)
  expect advice(tab) == "That is your note. Now sway back, and she will answer."
  tab.point_at(canvas(), 360, 400)
  wait(500ms)
  expect advice(tab) == "Breathe while she plays, then lean in again."

  // Her answer lasts about 1.8 seconds, and three more make a pause.
  wait(5s)
  expect advice(tab) == "Take your time. She is keeping the place."
  expect progress(tab) == "2 of 64 notes played and 1 shared moment"
}

test "the sign is on the path, and a note takes a step past it" {
  set_time_limit(2m)
  tab = start()
  expect tab.color_at(canvas(), 398, 439).r > 245 and green_at(tab, 398, 439) < 200
  tab.point_at(canvas(), 390, 400)
  wait(2s)
  expect progress(tab).starts_with("0 of 64")
  tab.point_at(canvas(), 395, 400)
  wait(500ms)
  expect progress(tab).starts_with("1 of 64")
}

test "holding the key runs you out of air, and the tune goes on after a rest" {
  set_time_limit(2m)
  tab = visit()
  tab.key_down("right")
  wait(3s)
  tab.key_repeat("right")
  expect advice(tab) == "Your poncho is nearly empty. Sway back to breathe."
  wait(2s)
  expect advice(tab) == "Out of air. Rest against her a moment, and sway back."
  tab.key_up("right")
  wait(1500ms)
  expect progress(tab) == "2 of 64 notes played and 0 shared moments"
}

test "a tap of the key plays a whole round" {
  set_time_limit(2m)
  tab = start()
  tab.press("right")
  wait(1s)
  expect progress(tab) == "2 of 64 notes played and 1 shared moment"
}

test "the up arrow walks you both up the hill" {
  set_time_limit(2m)
  tab = start()
  expect tab.color_at(canvas(), 625, 395).r == 250
  tab.key_down("up")
  wait(3500ms)
  expect tab.color_at(canvas(), 625, 395).r < 235  // This is her skirt.
}

test "a finger that's lifted or interrupted sways you back" {
  set_time_limit(2m)
  tab = start()
  tab.finger_down(canvas(), 430, 400)
  wait(500ms)
  tab.finger_up()
  wait(1s)
  tab.finger_down(canvas(), 430, 400)
  wait(500ms)
  expect progress(tab) == "3 of 64 notes played and 1 shared moment"
  tab.cancel_touch()
  wait(1s)
  expect progress(tab) == "4 of 64 notes played and 2 shared moments"
}

test "a thumb that rests on the picture doesn't break into your note" {
  set_time_limit(2m)
  tab = start()
  tab.finger_down(canvas(), 200, 450, finger: 1)
  tab.finger_down(canvas(), 430, 400, finger: 2)
  for tremor in [1.0, 2.0, 3.0] {
    wait(250ms)
    tab.finger_move(canvas(), 200.0 + tremor, 450, finger: 1)
    wait(250ms)
    tab.finger_move(canvas(), 430.0 + tremor, 400, finger: 2)
  }

  expect progress(tab) == "1 of 64 notes played and 0 shared moments"
}

test "a pointer that leaves the picture sways you back" {
  set_time_limit(2m)
  tab = start()
  tab.point_at(canvas(), 420, 400)
  wait(500ms)
  tab.hover(role(:status))
  wait(1s)
  expect progress(tab) == "2 of 64 notes played and 1 shared moment"
}

test "your note is heard lingering into hers" with Speaker = Ear {} {
  set_time_limit(2m)
  tab = start()
  expect Speaker.wake.calls.size > 0
  tab.press("right")
  wait(2s)
  expect heard() == "pink on, blue on, pink off, blue off"
}

test "the down arrow has your note linger" with Speaker = Ear {} {
  set_time_limit(2m)
  tab = start()
  tab.key_down("right")
  wait(1s)
  tab.key_up("right")
  wait(250ms)
  tab.key_down("down")
  wait(500ms)
  expect heard() == "pink on, blue on"
}

test "turning the sound off or hiding the tab ends a note, and the printing goes on"
    with Speaker = Ear {} {
  set_time_limit(2m)
  tab = start()
  tab.key_down("right")
  wait(500ms)
  tab.hide()
  expect heard() == "pink on, pink off"
  tab.show()
  tab.click("Sound")
  tab.key_up("right")
  wait(2s)
  expect heard() == "pink on, pink off, pink on, pink off"
  expect progress(tab) == "2 of 64 notes played and 1 shared moment"
}

test "a held key keeps to its one note while the window changes size" with Speaker = Ear {} {
  set_time_limit(2m)
  tab = start()
  tab.key_down("right")
  wait(500ms)
  tab.resize(390, 740)
  wait(750ms)
  tab.key_repeat("right")
  wait(500ms)
  expect heard() == "pink on"
  tab.key_up("right")
  wait(4s)
  expect heard() == "pink on, blue on, pink off, blue off"
}

test "a trembling pointer plays no note because the window changed size" with Speaker = Ear {} {
  set_time_limit(2m)
  tab = start()
  tab.point_at(canvas(), 420, 400)
  wait(500ms)
  tab.resize(800, 560)
  wait(750ms)
  tab.point_at(canvas(), 421, 400)
  wait(500ms)
  expect heard() == "pink on"

  // On the narrow sheet, the place that this points at would be right beside her.
  tab.point_at(canvas(), 300, 400)
  wait(500ms)
  tab.resize(390, 740)
  wait(4s)
  expect heard() == "pink on, pink off, blue on, blue off"
}

test "she keeps the place when the page is reloaded" {
  set_time_limit(2m)
  tab = start()
  tab.press("right")
  wait(2s)
  tab.reload()
  wait(500ms)
  expect progress(tab) == "2 of 64 notes played and 1 shared moment"
  expect advice(tab) == "She has kept your place at the lake."

  // A print that's been left behind doesn't come back.
  tab.click("Carry on")
  tab.click("New tune")
  tab.click("Start again")
  tab.reload()
  expect tab.is_visible("Begin") and progress(tab) == "0 of 64 notes played and 0 shared moments"
}

test "the tune can be played if its bookmark is damaged, and if none can be kept" {
  set_time_limit(2m)
  tab = start()
  tab.press("right")
  wait(2s)
  tab.store(:tab, "bookmark", "torn", is_heard: false)
  tab.set_storage_full(true)
  tab.reload()
  expect tab.is_visible("Begin")
  tab.press("right")
  wait(1s)
  expect progress(tab) == "2 of 64 notes played and 1 shared moment"
}

test "a reload at any point of a round loses no note and no shared moment" {
  set_time_limit(5m)
  tab = start()
  var rng = random.new(1)
  for _ in 0..12 {
    // This stops in your note, in a rest, in a shared moment, in her note or in a pause.
    tab.key_down("right")
    wait(if rng.chance(0.25) { 5s } else { 500ms })
    tab.key_up("right")
    wait([0ms, 250ms, 500ms, 2s][rng.below(4)])

    before = progress(tab)
    tab.reload()
    tab.set_frame_rate(4)
    wait(1s)
    expect progress(tab) == before
    tab.press("down")
    wait(1s)
  }

  expect progress(tab).starts_with("24 of 64 notes")
}

test "a blank sheet is given a new tune with no question, in each place by turns" {
  set_time_limit(2m)
  tab = start()
  for place in ["on the salt flat", "in the gorge", "at the lake"] {
    tab.click("New tune")
    expect not tab.is_visible("Start again")
    expect advice(tab) == "You are {place}. Lean toward her to blow your first note."
    expect tab.name_of(canvas())
      == "Two pipers {place}, with 0 of 64 notes played and 0 shared moments"
  }
}

test "a reload stays in the same place, with or without ink on the sheet" {
  set_time_limit(2m)
  tab = start()
  tab.click("New tune")
  tab.reload()
  expect advice(tab).starts_with("Here on the salt flat, Andean siku players")
  tab.press("right")
  wait(1s)
  tab.reload()
  expect tab.name_of(canvas()).starts_with("Two pipers on the salt flat, with 2 of 64")
}

test "a new tune asks before it clears an unfinished print" {
  set_time_limit(2m)
  tab = start()
  tab.key_down("right")
  wait(500ms)
  tab.click("New tune")
  tab.key_up("right")
  tab.click("Keep playing")
  wait(4s)
  expect progress(tab) == "2 of 64 notes played and 1 shared moment"

  // The highest peak stands at one of these two places.
  expect [272.0, 528.0].any(x => tab.color_at(canvas(), x, 230).r < 200)
  tab.click("New tune")
  tab.click("Start again")
  wait(500ms)
  expect progress(tab) == "0 of 64 notes played and 0 shared moments"
  expect [272.0, 528.0].all(x => tab.color_at(canvas(), x, 230).r == 250)
}

// Plays a round with the pointer, in a picture that's 640 pixels wide. She starts at 408.
fn play_round(tab: BrowserTab, is_gentle: Bool) {
  tab.point_at(canvas(), 390, 300)
  wait(250ms)
  tab.point_at(canvas(), if is_gentle { 280.0 } else { 200.0 }, 300)
  wait(250ms)
}

// Gives the row of each purple pixel in the saved print. Paper and pink are high in red, and blue
// has more green than red, so any other pixel has both inks in it.
fn purple_rows(tab: BrowserTab) -> List<Int> {
  image = save_print(tab)
  expect (image.width, image.height) == (640, 400 + 32)  // The strip is below the picture.

  var rows = List<Int>()
  for pixel in 0..image.width * image.height {
    (red, green) = (Int(image.bytes[4 * pixel]), Int(image.bytes[4 * pixel + 1]))
    if red < 235 and green < red - 8 { rows.push(pixel / image.width) }
  }

  rows
}

test "a tune with no shared moment is heard in full, and prints no purple" with Speaker = Ear {} {
  set_time_limit(5m)
  tab = start()
  tab.resize(640, 464)
  for _ in 0..32 { play_round(tab, false) }
  expect not tab.is_visible("Save print") and not tab.is_visible("Sign it")
  wait(5s)
  expect tab.is_visible("Sign it")
  expect progress(tab) == "64 of 64 notes played and 0 shared moments"
  expect advice(tab) == "You printed the lake together. Linger next time, and the birds will come."
  expect purple_rows(tab) == []

  // The print's name gives the tune's seed.
  seed = tab.downloads()[0].name.replace("breathe-while-i-play-", "").replace(".png", "").to_int()
  rounds = tune.compose(seed else panic("the print has another name")).rounds
  notes = Speaker.play.calls.filter_map(call => some((call.args.piper, try call.args.pitch)))
  expect notes == rounds.flat_map(round => [(Piper.pink, round.call), (Piper.blue, round.answer)])
}

test "a new tune asks before it clears a finished print, and a reload keeps it" {
  set_time_limit(5m)
  tab = start()
  tab.resize(640, 464)
  for _ in 0..32 { play_round(tab, false) }
  wait(5s)
  tab.click("New tune")
  expect progress(tab) == "64 of 64 notes played and 0 shared moments"
  tab.click("Keep it")
  expect tab.is_visible("Save print")
  tab.reload()
  tab.click("Carry on")
  expect tab.is_visible("Save print")
}

test "two shared moments print two purple marks, and an encore adds none" with Speaker = Ear {} {
  set_time_limit(5m)
  tab = start()
  tab.resize(640, 464)
  for round in 0..32 { play_round(tab, round is 4 | 5) }
  wait(5s)
  expect advice(tab).ends_with("made 1 bird and 1 terrace.")

  // An encore is heard until it's stopped, but it prints nothing.
  before = heard()
  tab.click("Listen")
  wait(1500ms)
  expect heard().starts_with("{before}, pink on, blue on")
  wait(2s)
  rows = purple_rows(tab)
  (bird, terrace) = (rows.filter(row => row < 145), rows.filter(row => 195 < row < 240))
  expect bird.size > 50 and bird[bird.size - 1] - bird[0] < 35
  expect terrace.size > 200 and bird.size + terrace.size == rows.size

  tab.click("Stop")
  stopped = heard()
  wait(1s)
  expect heard() == stopped and stopped.ends_with("off")
  tab.click("Listen")
  tab.click("New tune")
  tab.click("Start again")
  wait(2s)
  expect heard() == stopped
  expect advice(tab) == "You are on the salt flat. Lean toward her to blow your first note."
}

// Plays a tune in front of the terraces, on the widest sheet, and waits until it can be saved. The
// stroll to the middle has 13 seconds still to go.
fn finish_at_the_side() -> BrowserTab {
  tab = start()
  tab.resize(640, 264)
  tab.key_down("left")
  wait(10s)
  tab.key_up("left")
  for _ in 0..32 {
    tab.press("right")
    wait(750ms)
  }

  wait(5s)
  tab
}

// Saves the print, and gives its pixels below the birds, which never keep still.
fn saved_land(tab: BrowserTab) -> List<u8> {
  image = save_print(tab)
  image.bytes[4 * image.width * 80..]  // The picture has 200 rows, and then comes the strip.
}

fn differences(a: [u8], b: [u8]) -> Int {
  List.filled_by(max(a.size, b.size), at => a.get(at) != b.get(at)).count(differs => differs)
}

test "a print that's saved at once is the one that you'd get by waiting" {
  set_time_limit(5m)
  tab = finish_at_the_side()
  early = saved_land(tab)
  wait(20s)
  expect differences(early, saved_land(tab)) == 0
}

test "whatever the pipers are doing when it's saved, the print is the same" {
  set_time_limit(5m)
  tab = finish_at_the_side()
  var rng = random.new(1), saved = List<List<u8>>()
  for _ in 0..3 {
    for button in ["Listen", "Stop"] {
      tab.click(button)
      wait(Duration.from_ms(250 + rng.below(5000)))
      saved.push(saved_land(tab))
    }
  }

  wait(20s)
  finished = saved_land(tab)
  expect saved.map(land => differences(land, finished)) == [0, 0, 0, 0, 0, 0]
}

test "the welcome fits a small phone, whichever way it's held" {
  set_time_limit(2m)
  tab = visit()
  for (width, height) in [(320, 520), (390, 740), (740, 340)] {
    tab.resize(width, height)
    expect tab.bounding_box(css(".welcome")).y >= 0.0
    expect not tab.overflows_horizontally(css("html"))
  }
}

// The paler a patch of pink is, the more green it has. Several pixels even out the grain.
fn green_at(tab: BrowserTab, x: F64, y: F64) -> Int {
  [-1.0, 0.0, 1.0].sum(step => tab.color_at(canvas(), x + step, y).g) / 3
}

test "your poncho is drawn where you lean, and its ink sinks as you blow" {
  set_time_limit(2m)
  tab = start()
  expect green_at(tab, 399, 345) == 243
  tab.point_at(canvas(), 420, 400)
  wait(500ms)
  expect green_at(tab, 399, 345) < 140
  wait(2500ms)
  expect 200 < green_at(tab, 399, 345) < 243
}

// Plays a first note, and gives the places along a row of the sky that its sun covers.
fn first_sun(tab: BrowserTab) -> List<Int> {
  tab.press("right")
  wait(3s)
  List.filled_by(25, step => 200 + 16 * step).filter(x => green_at(tab, F64(x), 88) < 200)
}

test "a new tune prints a new landscape" {
  set_time_limit(2m)
  tab = start()
  before = first_sun(tab)
  tab.click("New tune")
  tab.click("Start again")

  // It's night on the salt flat, and the lake is a different one when it comes round again.
  expect first_sun(tab).is_empty()
  tab.click("New tune")
  tab.click("Start again")
  tab.click("New tune")
  after = first_sun(tab)
  expect before.size >= 3 and after.size >= 3 and before != after
}

test "random clicks, keys and reloads break nothing" {
  set_time_limit(5m)
  start().run_random_steps(20)
}
