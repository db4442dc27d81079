// Signing a finished print, in the field and on the saved file.
import json
import test_tabs { BrowserTab, css, wait }
import ./bookmark { Bookmark }
import ./helpers/hearing { Ear }
import ./sound/speaker { Speaker }
import ./helpers/tabs {
  canvas, finished, open_kept, progress, saved_print, tap_rounds, visit, whole_tune,
}

with test_tabs

fn kept(tab: BrowserTab) -> Bookmark {
  json.decode<Bookmark>(tab.stored(:tab, "bookmark") else panic("the tune wasn't kept"))
}

// Saves a picture that's 400 pixels high, and gives the left and right halves of its strip.
fn saved_strip(tab: BrowserTab) -> (List<u8>, List<u8>) {
  image = saved_print(tab)
  stride = 4 * image.width
  var left = List<u8>(), right = List<u8>()
  for row in image.bytes[400 * stride..].chunks(stride) {
    left.extend(row[..stride / 2])
    right.extend(row[stride / 2..])
  }

  (left, right)
}

fn is_bare(pixels: [u8]) -> Bool { pixels.chunks(4).all(pixel => pixel == [250, 243, 228, 255]) }

test "there's no field on the welcome, or after ten rounds" {
  set_time_limit(2m)
  tab = visit()
  expect tab.count(css("input")) == 0
  tap_rounds(tab, 10)
  expect progress(tab).starts_with("20 of 64") and tab.count(css("input")) == 0
}

test "the field and the buttons fit any screen, and leave the picture the size that it was" {
  set_time_limit(2m)
  tab = finished(:salt_flat)
  for (width, height) in [(390, 800), (320, 520), (639, 800), (640, 464), (740, 340), (1200, 800)] {
    tab.resize(width, height)
    expect tab.bounding_box(canvas()).height == F64(height - (if width < 640 { 112 } else { 64 }))
    boxes = tab.bounding_boxes(css("canvas, footer > p, input, footer .buttons button"))
    expect boxes.size == 7 and tab.bounding_box("Sign it").width > 120.0
    for at, box in boxes {
      expect box.x >= 0.0 and box.x + box.width <= F64(width) and box.y + box.height <= F64(height)
      expect not boxes[..at].any(other => other.overlaps(box))
    }
  }
}

test "in the field, the keys edit your words and play nothing" with Speaker = Ear {} {
  set_time_limit(2m)
  tab = finished(:lake)
  before = kept(tab)
  tab.type("Sign it", "Ana")
  for key in ["left", "left", "n"] { tab.press(key) }
  expect tab.value("Sign it") == "Anna"
  for key in ["right", "shift+right", "e"] { tab.press(key) }
  wait(1s)
  expect tab.value("Sign it") == "Anne"
  expect Speaker.play.calls.all(call => call.args.pitch is none)
  expect kept(tab) == Bookmark { ..before, signature: "Anne" }
}

test "the field keeps the first 40 characters of a paste" {
  set_time_limit(2m)
  tab = finished(:salt_flat, width: 390)
  for character in ["W", "👨‍👩‍👧‍👦", "e\u{301}"] {
    tab.type("Sign it", "")
    tab.paste("Sign it", character.repeat(45))
    expect tab.value("Sign it") == character.repeat(40)
  }
}

test "the field keeps the first 40 characters of stored words" {
  set_time_limit(2m)
  tab = open_kept(json.encode(Bookmark { ..whole_tune(:lake), signature: "🇧🇴".repeat(45) }))
  tab.click("Carry on")
  expect tab.value("Sign it") == "🇧🇴".repeat(40)
}

test "a full field turns down a key, and keeps its words and its caret" {
  set_time_limit(2m)
  tab = finished(:lake)
  tab.paste("Sign it", "😀".repeat(37) + "yz")
  for key in ["left", "left", "a", "b"] { tab.press(key) }
  expect tab.value("Sign it") == "😀".repeat(37) + "ayz"
  for key in ["backspace", "x"] { tab.press(key) }
  expect tab.value("Sign it") == "😀".repeat(37) + "xyz"
}

test "your words stay through an encore and a reload, and a new tune starts unsigned" {
  set_time_limit(5m)
  tab = finished(:gorge, width: 640, height: 464)
  expect tab.value("Sign it") == ""
  tab.type("Sign it", "Rosa")
  signed = saved_strip(tab)
  expect not is_bare(signed.0) and not is_bare(signed.1)
  tab.click("Listen")
  wait(1s)
  expect tab.value("Sign it") == "Rosa"
  tab.click("Stop")
  tab.reload()
  tab.set_frame_rate(4)
  expect tab.count(css("input")) == 0
  tab.click("Carry on")
  expect tab.value("Sign it") == "Rosa" and saved_strip(tab) == signed
  expect tab.downloads().all(file => file.name == "breathe-while-i-play-1.png")
  tab.click("New tune")
  tab.click("Keep it")
  expect tab.value("Sign it") == "Rosa"
  tab.click("New tune")
  tab.click("Start again")
  expect tab.count(css("input")) == 0
  tap_rounds(tab, 32)
  unsigned = saved_strip(tab)
  expect tab.value("Sign it") == "" and is_bare(unsigned.1) and unsigned.0 != signed.0
  tab.close()
  expect unsigned == saved_strip(finished(:lake, width: 640, height: 464))
}

test "a tune that was kept before prints could be signed opens unsigned, and can be signed" {
  set_time_limit(2m)
  old_form = json.encode(whole_tune(:lake)).replace(`,"signature":""`, "")
  expect not old_form.contains("signature")
  tab = open_kept(old_form, width: 640, height: 464)
  tab.click("Carry on")
  expect tab.value("Sign it") == "" and is_bare(saved_strip(tab).1)
  tab.type("Sign it", "Rosa")
  expect not is_bare(saved_strip(tab).1)
  expect kept(tab) == Bookmark { ..whole_tune(:lake), signature: "Rosa" }
}
