// Opens the page in a tab, plays it, and reads what it shows and saves.
import json
import test_tabs { BrowserTab, becomes_true, css, open_blank_tab, wait }
import ../bookmark { Bookmark }
import ../setting { Setting }
import ./play
import ./png { Image }

pub fn canvas() -> Text { css("canvas") }

// In this window the picture is 800 by 500 pixels, so a pixel is two of the sheet's units. You
// start 300 pixels across, and she starts at 510. The tune is set at the lake.
pub fn visit() -> BrowserTab {
  tab = open_blank_tab()
  tab.resize(800, 564)
  tab.visit("/")
  tab.store(:tab, "bookmark", json.encode(Bookmark { setting: :lake }), is_heard: false)
  tab.reload()
  tab.set_frame_rate(4)
  wait(500ms)
  tab
}

pub fn start() -> BrowserTab {
  tab = visit()
  tab.press_in("Begin", "enter")
  tab
}

// Opens the page in a tab that has this JSON as its bookmark.
pub fn open_kept(json_text: Str, width: Int = 1280, height: Int = 800) -> BrowserTab {
  tab = open_blank_tab()
  tab.resize(width, height)
  tab.store(:tab, "bookmark", json_text, is_heard: false)
  tab.visit("/")
  tab.set_frame_rate(4)
  tab
}

// The welcome to a blank sheet at the lake, in a window of 1280 by 800.
pub fn visit_on_laptop() -> BrowserTab { open_kept(json.encode(Bookmark { setting: :lake })) }

// Its 32 shared moments give it the longest farewell.
pub fn whole_tune(setting: Setting) -> Bookmark {
  Bookmark(play.steady(setting, 1, 1600.0, 600, 900, shared: 200))
}

// A finished print that's ready to sign.
pub fn finished(setting: Setting, width: Int = 1280, height: Int = 800) -> BrowserTab {
  tab = open_kept(json.encode(whole_tune(setting)), width: width, height: height)
  tab.click("Carry on")
  tab
}

// Plays each round with a tap of the right arrow, and then waits for the ink to dry.
pub fn tap_rounds(tab: BrowserTab, count: Int) {
  for _ in 0..count {
    tab.press("right")
    wait(750ms)
  }

  wait(5s)
}

// Plays a new tune with the pointer, in a picture that's 640 by 400 pixels, where she starts at
// 408. Only the gentle rounds share a moment.
pub fn play_every_round(tab: BrowserTab, gentle: [Int] = []) {
  tab.resize(640, 464)
  for round in 0..32 {
    tab.point_at(canvas(), 390, 300)
    wait(250ms)
    tab.point_at(canvas(), if gentle.has(round) { 280.0 } else { 200.0 }, 300)
    wait(250ms)
  }
}

pub fn advice(tab: BrowserTab) -> Text { tab.texts(css("footer > p")).join("") }

pub fn progress(tab: BrowserTab) -> Text {
  description = tab.name_of(canvas())
  description.cut_text(", with ").1 else panic("the description has no count")
}

// Presses Save print, and gives the one file that comes of it.
pub fn saved_print(tab: BrowserTab) -> Image {
  earlier = tab.downloads().size
  tab.click("Save print")
  expect becomes_true(5s, () => tab.downloads().size == earlier + 1)
  png.decode(tab.downloads()[earlier].body)
}
