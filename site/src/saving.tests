// What a saved print has in it. test/saving-twice.mjs has the queue of presses.
import random
import test_tabs { BrowserTab, wait }
import ./helpers/hearing { Ear, heard }
import ./helpers/tabs { advice, play_every_round, progress, saved_print, start, tap_rounds }
import ./siku { Piper }
import ./sound/speaker { Speaker }
import ./tune

with test_tabs

// Gives the row of each purple pixel in the saved print. Paper and pink are high in red, and blue
// has more green than red, so any other pixel has both inks in it.
fn purple_rows(tab: BrowserTab) -> List<Int> {
  image = saved_print(tab)
  expect (image.width, image.height) == (640, 400 + 32)  // The strip is below the picture.

  var rows = List<Int>()
  for pixel in 0..image.width * image.height {
    (red, green) = (Int(image.bytes[4 * pixel]), Int(image.bytes[4 * pixel + 1]))
    if red < 235 and green < red - 8 { rows.push(pixel / image.width) }
  }

  rows
}

// Plays a tune in front of the terraces, on the widest sheet, and waits until it can be saved. The
// stroll to the middle has 13 seconds still to go.
fn finish_at_the_side() -> BrowserTab {
  tab = start()
  tab.resize(640, 264)
  tab.key_down("left")
  wait(10s)
  tab.key_up("left")
  tap_rounds(tab, 32)
  tab
}

// Saves the print, and gives its pixels below the birds, which never keep still.
fn saved_land(tab: BrowserTab) -> List<u8> {
  image = saved_print(tab)
  image.bytes[4 * image.width * 80..]  // The picture has 200 rows, and then comes the strip.
}

fn differences(a: [u8], b: [u8]) -> Int {
  List.filled_by(max(a.size, b.size), at => a.get(at) != b.get(at)).count(differs => differs)
}

test "a tune with no shared moment is heard in full, and prints no purple" with Speaker = Ear {} {
  set_time_limit(5m)
  tab = start()
  play_every_round(tab)
  expect not tab.is_visible("Save print") and not tab.is_visible("Sign it")
  wait(5s)
  expect tab.is_visible("Sign it")
  expect progress(tab) == "64 of 64 notes played and 0 shared moments"
  expect advice(tab) == "You printed the lake together. Linger next time, and the birds will come."
  expect purple_rows(tab) == []

  // The print's name gives the tune's seed.
  seed = tab.downloads()[0].name.replace("breathe-while-i-play-", "").replace(".png", "").to_int()
  rounds = tune.compose(seed else panic("the print has another name")).rounds
  notes = Speaker.play.calls.filter_map(call => some((call.args.piper, try call.args.pitch)))
  expect notes == rounds.flat_map(round => [(Piper.pink, round.call), (Piper.blue, round.answer)])
}

test "two shared moments print two purple marks, and an encore adds none" with Speaker = Ear {} {
  set_time_limit(5m)
  tab = start()
  play_every_round(tab, gentle: [4, 5])
  wait(5s)
  expect advice(tab).ends_with("made 1 bird and 1 terrace.")

  // An encore is heard until it's stopped, but it prints nothing.
  before = heard()
  tab.click("Listen")
  wait(1500ms)
  expect heard().starts_with("{before}, pink on, blue on")
  wait(2s)
  rows = purple_rows(tab)
  (bird, terrace) = (rows.filter(row => row < 145), rows.filter(row => 195 < row < 240))
  expect bird.size > 50 and bird[bird.size - 1] - bird[0] < 35
  expect terrace.size > 200 and bird.size + terrace.size == rows.size

  tab.click("Stop")
  stopped = heard()
  wait(1s)
  expect heard() == stopped and stopped.ends_with("off")
  tab.click("Listen")
  tab.click("New tune")
  tab.click("Start again")
  wait(2s)
  expect heard() == stopped
  expect advice(tab) == "You are on the salt flat. Lean toward her to blow your first note."
}

test "a print that's saved at once is the one that you'd get by waiting" {
  set_time_limit(5m)
  tab = finish_at_the_side()
  early = saved_land(tab)
  wait(20s)
  expect differences(early, saved_land(tab)) == 0
}

test "whatever the pipers are doing when it's saved, the print is the same" {
  set_time_limit(5m)
  tab = finish_at_the_side()
  var rng = random.new(1), saved = List<List<u8>>()
  for _ in 0..3 {
    for button in ["Listen", "Stop"] {
      tab.click(button)
      wait(Duration.from_ms(250 + rng.below(5000)))
      saved.push(saved_land(tab))
    }
  }

  wait(20s)
  finished = saved_land(tab)
  expect saved.map(land => differences(land, finished)) == [0, 0, 0, 0, 0, 0]
}
