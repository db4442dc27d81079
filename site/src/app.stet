// The page: a picture, a line of advice and a few buttons.
import widgets/dialog
import ./buttons { Buttons }
import ./controls { Arrow }
import ./guide
import ./input
import ./picture { Picture }
import ./session
import ./signing { SigningField }
import ./sound/listener
import ./sound/speaker { BrowserSpeaker, Speaker }

with Speaker = BrowserSpeaker {}

// A new tune never clears a sheet that has ink on it, unless the player has agreed.
claim before session.start_new_tune() {
  session.is_blank returned true or dialog.confirm returned true
}

table arrow_for(key: Str) -> Arrow? {
  "ArrowLeft"  => :left
  "ArrowRight" => :right
  "ArrowUp"    => :up
  "ArrowDown"  => :down
  else         => none
}

fn begin() {
  listener.wake()
  session.begin()
}

// A key's release isn't reported while the browser's menu is open, or a Mac's Command key is down.
// The pointer is left alone, since a finger that holds a long note may ask for the menu too.
fn release_arrows() {
  for arrow in Arrow.all { input.release(arrow) }
}

fn press_key(event: KeyEvent) {
  if event.key == "Meta" { release_arrows() }
  if event.in_text_field { return }
  arrow = arrow_for(event.key) else return

  // With one of these, an arrow is the browser's Back or Forward.
  if event.alt or event.meta or event.ctrl { return }
  event.prevent_default()
  begin()
  input.press(arrow)
}

view Page() {
  <main
    on.pointerdown={listener.wake()}
    on.pointerup={listener.wake()}
    on.keydown={press_key(event)}
    on.keyup={if arrow_for(event.key) is some(arrow) { input.release(arrow) }}
    on.contextmenu={release_arrows()}
  >
    <div class="stage">
      <Picture/>
      if not session.has_begun {
        if session.is_blank() { <Welcome/> } else { <WelcomeBack/> }
      }
    </div>
    <footer>
      <p role="status">
        if session.has_begun {
          {guide.advice(session.show.duet, session.show.setting)}
        } else if session.is_blank() {
          "Here {session.show.setting.whereabouts}, Andean siku players share one melody between two sets of pipes."
        } else {
          "She has kept your place {session.show.setting.whereabouts}."
        }
      </p>
      if session.is_ready_to_save { <SigningField/> }
      <Buttons/>
    </footer>
  </main>
}

view Welcome() {
  <div class="welcome">
    <h1><span>"Breathe"</span>" while I play"</h1>
    <p>
      "You hold half the notes of a tune, and she holds the rest. Lean toward her to play, and sway back to breathe."
    </p>
    <div class="row">
      <button class="primary" on.click={begin()}>"Begin"</button>
      <small>"Use the pointer, a finger or the arrow keys."</small>
    </div>
  </div>
}

// The sky has ink in it by now, so there's no room for words.
view WelcomeBack() {
  <div class="welcome back">
    <button class="primary" on.click={begin()}>"Carry on"</button>
  </div>
}
