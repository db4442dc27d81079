# Reviews

## 2027-01-08, of commit 47b978c

Two bugs were found, both in how the "Sign it" field keeps to 40 characters. All of this was tried
on the built page in Chromium, through its DevTools protocol, and none of it on a real phone.

### Bugs

**1. Moving the caret while a word is being composed deletes earlier words, and the print is saved
that way.**
- Input: finish a tune at 390 by 800. Enter `For Mum and Dad, with all my love from `, which is 39
  characters with its last space. Compose `Rosa` without finishing it, as a phone's keyboard does
  (`Input.imeSetComposition`). Tap just after `Dad,` in the field, and then tap Save print.
- Right answer: `For Mum and Dad, with all my love from R`, which is what comes out without the
  first tap. README.md says that what you type is cut to the room that's left, "and the words around
  it stay". The ticket wants nothing dropped from the words.
- What it did: the field, the bookmark and the saved file all had
  `For Mum and D with all my love from Rosa`. The three characters went as Save print was tapped,
  with no warning, and Undo didn't bring them back. A mouse click does the same at 1280 by 800.
  Pressing ← twice in place of the tap, and then leaving the field, ends the words with `love fromsa`.

**2. Undo can't take back a long paste that has a Windows line end.**
- Input: sign `Rosa`, select it all, and paste
  `For Mum and Dad,\r\nwith all my love from Rosa and Ana`. Then Undo.
- Right answer: the field reads `Rosa` again, as it does if the line end is `\n`. The ticket says
  that the keys edit the words as they would in any other field.
- What it did: the paste was rightly cut to `For Mum and Dad, with all my love from R`, but Undo
  left that there, twice over. The earlier words couldn't be got back.

### For the owner to decide

These look deliberate, but could disappoint someone.
- **Emoji lose their colors,** as README.md's question says. ❤️ 💙 💜 print as much the same pink
  heart, and the flags of France, Italy and Ireland are hard to tell apart.
- **A tune can be lost without a word.** With storage refused, a reload went back to a blank sheet.
  So did a reload of a finished tune whose bookmark had been cut short.
- **Wide words can be too small to read.** At 390 by 800 and a pixel ratio of 1, 40 Ws beside "The
  salt flat" are 4 pixels high. They're legible at a ratio of 3, and ordinary words are 13 high at 1.
- **Distance can hide a long breath.** Things are smaller further off, so the ticket's "half as tall
  again" only holds in the same spot. Playing one tune with notes of 0.4 seconds and then of 2,
  about a fifth of your small things grew by less than half. One reed boat grew by a tenth.

### What else was tried, and held

- Three whole tunes, one in each place, with random keys, pointer moves, resizes and reloads, and
  then an encore and a save. No note was lost and nothing panicked. Also resizing during a note, in
  the middle and at the left end, and pressing an arrow while New tune's question is open.
- 1,500 landscapes in each place, 700 to 2,200 units wide. Every small thing had a spot at its
  largest size.
- Pastes of two million characters, flags, joined emoji, accents, Devanagari, tabs and a lone
  surrogate, a drop of text, and adding an accent or a skin tone to a full field.
- The strip beside the field, by eye, for 11 signatures that include mixed directions, Vietnamese
  and emoji. Also the width of 11,700 short samples, as text on the page and on a canvas. Nothing
  that the field showed properly was printed wrongly. There were no Chinese, Japanese, Korean, Indic
  or Thai fonts to try.
- The field and the buttons on 20 screens from 320 to 3,440 pixels wide, with the longest farewell.
