# Reviews

## 2027-01-08, of commit 47b978c

Two bugs were found, both in how the "Sign it" field keeps to 40 characters. All of this was tried
on the built page in Chromium, through its DevTools protocol, and none of it on a real phone.

### Bugs

**1. Moving the caret while a word is being composed deletes earlier words, and the print is saved
that way.**
- Input: finish a tune at 390 by 800. Enter `For Mum and Dad, with all my love from `, which is 39
  characters with its last space. Compose `Rosa` without finishing it, as a phone's keyboard does
  (`Input.imeSetComposition`). Tap just after `Dad,` in the field, and then tap Save print.
- Right answer: `For Mum and Dad, with all my love from R`, which is what comes out without the
  first tap. README.md says that what you type is cut to the room that's left, "and the words around
  it stay". The ticket wants nothing dropped from the words.
- What it did: the field, the bookmark and the saved file all had
  `For Mum and D with all my love from Rosa`. The three characters went as Save print was tapped,
  with no warning, and Undo didn't bring them back. A mouse click does the same at 1280 by 800.
  Pressing ← twice in place of the tap, and then leaving the field, ends the words with `love fromsa`.

**2. Undo can't take back a long paste that has a Windows line end.**
- Input: sign `Rosa`, select it all, and paste
  `For Mum and Dad,\r\nwith all my love from Rosa and Ana`. Then Undo.
- Right answer: the field reads `Rosa` again, as it does if the line end is `\n`. The ticket says
  that the keys edit the words as they would in any other field.
- What it did: the paste was rightly cut to `For Mum and Dad, with all my love from R`, but Undo
  left that there, twice over. The earlier words couldn't be got back.

### For the owner to decide

These look deliberate, but could disappoint someone.
- **Emoji lose their colors,** as README.md's question says. ❤️ 💙 💜 print as much the same pink
  heart, and the flags of France, Italy and Ireland are hard to tell apart.
- **A tune can be lost without a word.** With storage refused, a reload went back to a blank sheet.
  So did a reload of a finished tune whose bookmark had been cut short.
- **Wide words can be too small to read.** At 390 by 800 and a pixel ratio of 1, 40 Ws beside "The
  salt flat" are 4 pixels high. They're legible at a ratio of 3, and ordinary words are 13 high at 1.
- **Distance can hide a long breath.** Things are smaller further off, so the ticket's "half as tall
  again" only holds in the same spot. Playing one tune with notes of 0.4 seconds and then of 2,
  about a fifth of your small things grew by less than half. One reed boat grew by a tenth.

### What else was tried, and held

- Three whole tunes, one in each place, with random keys, pointer moves, resizes and reloads, and
  then an encore and a save. No note was lost and nothing panicked. Also resizing during a note, in
  the middle and at the left end, and pressing an arrow while New tune's question is open.
- 1,500 landscapes in each place, 700 to 2,200 units wide. Every small thing had a spot at its
  largest size.
- Pastes of two million characters, flags, joined emoji, accents, Devanagari, tabs and a lone
  surrogate, a drop of text, and adding an accent or a skin tone to a full field.
- The strip beside the field, by eye, for 11 signatures that include mixed directions, Vietnamese
  and emoji. Also the width of 11,700 short samples, as text on the page and on a canvas. Nothing
  that the field showed properly was printed wrongly. There were no Chinese, Japanese, Korean, Indic
  or Thai fonts to try.
- The field and the buttons on 20 screens from 320 to 3,440 pixels wide, with the longest farewell.

## 2027-01-08, of commit 161a218

This second review left the field's limit alone, so the two bugs above still stand. It found four
more. They were seen on the built page in Chromium, with its own clock, history and downloads, and
with no GPU. The phones were emulated. The window is 1280 by 800 unless another size is given.

### Bugs

**1. Going Back to an earlier visit loses the place, and one note there wipes out a finished print.**
- Input: play three rounds. In the same tab, go to another site, and then open the page's address
  again. Press Carry on, finish the tune and sign it `Rosa`. Go Back twice, to the first visit, and
  play one round. Go to another site, and open the page's address again.
- Right answer: the finished, signed print, both after going Back and at the end. SPEC.md says that
  she "never loses the place". README.md says that a print isn't lost by a slip, and that a tune
  ends with its tab. New tune was never pressed.
- What it did: Back showed 6 of 64 notes, under "Take your time. She is keeping the place." At the
  end the tune had 8 notes, and the print and its words were gone, with no question asked. The print
  does come back if you go Forward in place of leaving, or play nothing in the earlier visit.

**2. After a reload on a phone or an upright tablet, the blue piper is missing.**
- Input: at 390 by 800, play three rounds and reload. Look before pressing Carry on.
- Right answer: both pipers, on either side of the sign. README.md says that "you stand where you
  first did", and the words below the picture are "She has kept your place".
- What it did: she wasn't in the picture at all. The pink piper stood alone in her place, past the
  sign and cut by the right margin. It stayed so until Carry on, when both jumped to their places.
  She's also missing with a finished tune, and at 768 by 1024. At 1280 by 800 both show, but stand
  left of their places. No note is lost.

**3. An arrow that's held as you leave the page stays held when you come back, and plays notes.**
- Input: hold → during a tune, and press the mouse's Back button. Let go of → on the other page, and
  press Forward. Move the pointer to the far left. Then hold ← for half a second, and let go.
- Right answer: you sway back and she answers, as happens if you switch tabs with → held. README.md
  says that only you start your notes.
- What it did: with no key down, you blew until your air ran out, and the pointer couldn't sway you
  back. Letting go of ← then leaned you in for a new note, which also ran out of air. Both print as
  four-second breaths. Pressing → again freed it.

**4. Save print does nothing if it's pressed again within about a second and a half.**
- Input: sign a finished print `For An`, and press Save print. At once click in the field, type the
  missing `a`, and press Save print again.
- Right answer: a second file, which reads `For Ana`. The ticket says "I can change my words and
  save again as often as I like".
- What it did: one file came, just after the second press, so that it seemed to be that press's. It
  read `For An`. Nothing showed that a save was under way. A second press was lost 0.9, 1.1 and 1.5
  seconds after the first, and worked after 2, so it takes a quick hand.

### For the owner to decide

- **A reload turns the sound back on.** Someone who had turned it off hears their next note.
- **Large text is cut off on a small screen.** With the browser's font size at 24 on a screen 390 by
  700, the welcome loses the top of its title, and Save print and Sound run over the sides. At 320
  by 256, which is a window of 1280 by 1024 zoomed to 400%, the welcome's title and first words are
  off the top.

### What else was tried, and held

- A whole tune by repeating keys and another by touch, in real time. Each started 64 notes on the
  speaker, and its encore gave the same 64, even with the screen turned and a save on the way. No
  note was left sounding by Stop, by New tune during an encore, or by the end of the tune.
- 15,000 generated prints, most of them on the narrowest sheet, with the shortest and longest
  breaths mixed. Over a third of every mark showed, no small thing was half hidden, and no piece was
  wholly covered by the rest of the landscape.
- The pixels of 36 saved prints with the smallest marks, on four screens. Every mark was at least
  40% purple. With no shared moment, screenshots of each place on those screens had no purple, so
  the browser's scaling added none.
- Playing on and reloading with a bookmark's clock at 25 days, 50 days and 35 years. Switching tabs
  during a note. The welcome and New tune's question in forced colors and on small screens.
