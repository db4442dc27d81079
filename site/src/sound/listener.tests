// What the page sends to the speaker.
import test_tabs { wait }
import ../helpers/hearing { Ear, heard }
import ../helpers/tabs { progress, start }

with test_tabs

test "your note is heard lingering into hers" with Speaker = Ear {} {
  set_time_limit(2m)
  tab = start()
  expect Speaker.wake.calls.size > 0
  tab.press("right")
  wait(2s)
  expect heard() == "pink on, blue on, pink off, blue off"
}

test "turning the sound off or hiding the tab ends a note, and the printing goes on"
    with Speaker = Ear {} {
  set_time_limit(2m)
  tab = start()
  tab.key_down("right")
  wait(500ms)
  tab.hide()
  expect heard() == "pink on, pink off"
  tab.show()
  tab.click("Sound")
  tab.key_up("right")
  wait(2s)
  expect heard() == "pink on, pink off, pink on, pink off"
  expect progress(tab) == "2 of 64 notes played and 1 shared moment"
}
