// Opens the page in a tab, and reads what it shows and saves.
import json
import test_tabs { BrowserTab, becomes_true, css, open_blank_tab, wait }
import ../performance { Bookmark }
import ../setting { Setting }
import ./play
import ./png { Image }

pub fn canvas() -> Text { css("canvas") }

// In this window the picture is 800 by 500 pixels, so a pixel is two of the sheet's units. You
// start 300 pixels across, and she starts at 510. The tune is set at the lake.
pub fn visit() -> BrowserTab {
  tab = open_blank_tab()
  tab.resize(800, 564)
  tab.visit("/")
  tab.store(:tab, "bookmark", json.encode(Bookmark { setting: :lake }), is_heard: false)
  tab.reload()
  tab.set_frame_rate(4)
  wait(500ms)
  tab
}

pub fn start() -> BrowserTab {
  tab = visit()
  tab.press_in("Begin", "enter")
  tab
}

// A whole tune, kept as it was before a print could be signed. Its 32 shared moments give it the
// longest farewell.
pub fn finished(setting: Setting, width: Int = 1280, height: Int = 800) -> BrowserTab {
  kept = json.encode(play.steady(setting, 1, 1600.0, 600, 900, shared: 200).bookmark())
  tab = open_blank_tab()
  tab.resize(width, height)
  tab.store(:tab, "bookmark", kept.replace(`,"signature":""`, ""), is_heard: false)
  tab.visit("/")
  tab.set_frame_rate(4)
  tab.click("Carry on")
  tab
}

pub fn advice(tab: BrowserTab) -> Text { tab.texts(css("footer > p")).join("") }

pub fn progress(tab: BrowserTab) -> Text {
  description = tab.name_of(canvas())
  description.cut_text(", with ").1 else panic("the description has no count")
}

// Presses Save print, and gives the one file that comes of it.
pub fn save_print(tab: BrowserTab) -> Image {
  earlier = tab.downloads().size
  tab.click("Save print")
  expect becomes_true(5s, () => tab.downloads().size == earlier + 1)
  png.decode(tab.downloads()[earlier].body)
}
