# Reviews

## 2027-01-09, of 26202f1

I read the rules, the state and the dialogs, and drove the built page in Chromium by mouse, touch and
keys. Two bugs turned up, both of which lose something that the player made.

### 1. Teaching a removed word again by Teach it erases the rest of its dance

**Input.** In a fresh browser, on The Kesh:

1. Teach KEN-ne-dy in My words. Enter kennedy, yesterday, yodeler, rain, for silver.
2. Remove KEN-ne-dy. The sheet says that the dance stops before it.
3. Enter "kennedy", press Teach it, mark it KEN-ne-dy, and press Keep it.
4. Choose The Kesh in Dances, or reload.

**Right answer.** All four words are back. README.md says of removed words, "If they're taught again
before that dance is changed, it's whole the next time that it's loaded." The player did nothing but
teach the word again, by the button that the page offered. Teaching it in My words at step 3 does
bring all four back.

**What it did.** The dance has only KEN-ne-dy. The other three words are gone from the saved progress,
with no warning and no Undo.

The same words are lost in two more ways, even when the word is taught again in My words, and the sheet
says "KEN-ne-dy is in My words again". One is to press Hint, which lays nothing. The other, if the
removed word wasn't the dance's first, is Start over ("That can be undone") and then Undo.

### 2. On a slow phone with a long list, a double tap on Remove removes two words

**Input.** Have 500 words taught: BREN-dan-aa, BREN-dan-ab, and so on to BREN-dan-tf. Use a touch
screen 390 px wide, with Chromium's CPU slowed 4 times (`Emulation.setCPUThrottlingRate`) to stand
for a phone. In My words, tap Remove beside BREN-dan-by twice, 180 ms apart. Send the second tap on
time, without waiting for the page to answer the first.

**Right answer.** Only BREN-dan-by goes, and 499 are left. README.md says "a double press takes only
one", and the ticket says that removing "leaves every other one listed".

**What it did.** BREN-dan-bz went too, and 498 were left. Only BREN-dan-bz was named in the message
that stayed. This happened in 5 tries of 5 at 4 or 6 times slower, and with 500 of the longest words
from 3 times slower. It didn't happen at full speed, with a mouse, with 100 words, or with 500
two-syllable words at 4 times slower. I had no real phone.

### For the owner to decide

- **Should a dance that's cut short warn before its later words are dropped?** They're saved but not
  shown, and laying any word drops them for good. So removing one early word can cost a whole
  eight-bar dance, and neither the page nor How to play says that the rest could be got back.
- **Should one damaged entry set aside all of the taught words?** With RUTH, KEN-ne-dy and a bad
  "bren-dan" in storage, My words starts empty and every dance that used them is cut short. The
  player is told, but the page has no way to get the good ones back.
- **Should Remove count a dance that was already cut short?** Lay kennedy, yesterday, yodeler, ruth,
  and remove KEN-ne-dy and then RUTH. The second message says that 1 dance "now stops before it",
  though that removal changed nothing on the sheet.

### Tried, and found right

- 600 random turns of teaching, removing, laying, hinting, Start over, Undo, reloading and changing
  dance in two tabs. The sheets, the taught words and the dead ends matched a separate model, which
  let a move drop a cut-short dance's later words.
- A tab that was frozen, or left and returned to by Back, while another laid and removed words.
- Full storage, where the player is told, and blocked storage, where play goes on.
- Links that were cut short, badly encoded, or had repeated, unused or clashing taught words, and
  homemade ones of 1 and 64 steps. None changed the visitor's words.
- Names with accents and apostrophes, letters and signs outside A to Z, and the longest word on
  screens 320, 740 and 1280 px wide.
- Double clicks and taps on Remove, Keep it and a listed word, and held keys on Remove, with 20 words.
- An eight-bar homemade reel, finished by hints alone.
- No built-in word has three pronunciations, or two with the same beats.

Two tabs that removed a word in the same millisecond lost one removal each time, and none at 100 ms
apart. The owner has accepted that limit. I didn't try a killed browser, the sound or a screen reader.

## 2027-01-09, second review, of cdfa5e8

The code is the same as above, so those two bugs are still open. I looked at what that review left: the
sound, homemade routines, par, display settings, short screens, the other buttons and a killed browser.
I drove the release build in Chromium, and found two more bugs.

### 1. In a high-contrast theme, the heavy steps can't be seen

**Input.** Turn on forced colors, as a Windows contrast theme does. I used Chromium's emulation
(`Emulation.setEmulatedMedia`, with `forced-colors: active`), both dark and light. Open the page, and
then Morrison's and Make your own.

**Right answer.** Every step is drawn. SPEC.md says that a routine "appears as heavy and light beats",
and README.md that "a big disc is a heavy step". They're what the player has to match.

**What it did.** No disc is drawn on the sheet, in the legend, in Make your own, or on any listed word
but the active one. The empty places for syllables are gone too, so a heavy step is just a gap. The
Kesh shows six rings for its ten steps, and Morrison's first bar has only two dotted lines. The chosen
pace's label can't be read either. In the dark theme, a division in the word to teach is almost black
on black, while the places that aren't divided have white lines.

### 2. On a slow phone, a double tap also makes a move that the player never chose

This is like the earlier double tap on Remove, but it needs no taught words, and a cure for Remove
alone would leave it. Use a touch screen, slow the CPU, and send the second tap on time, as there.

**Input.**

1. At 360 by 740 px and 6 times slower, have VEG-e-TAR-i-an, NONE-the-LESS saved on Out on the Ocean,
   and be on The Kesh. In Dances, tap Out on the Ocean twice, 150 ms apart, at (162, 468).
2. The same, at (55, 468).
3. At 390 by 844 px and 4 times slower, have BUT-ter-fly on The Kesh. Tap YES-ter-year in the list
   twice, 180 ms apart.

**Right answer.** In 1 and 2 the dance opens as it was saved, and in 3 only YES-ter-year is laid. That's
what happens at full speed. The player never saw what the second tap landed on, and README.md says that
opening a dance "changes no saved words or medals".

**What it did.**

1. The second tap pressed Take back. NONE-the-LESS was gone from the saved dance, which Undo doesn't
   cover (3 tries of 3).
2. It pressed Hint, so the dance can't win gold without starting over (3 of 3).
3. RAIN was laid too (5 of 5). With the taps 120 ms apart, it happened from 2 times slower (3 of 5).

The first two didn't happen at 4 times slower, or on Drowsy Maggie at 390 by 844 px. I had no real phone.

### For the owner to decide

- **Should a screen reader hear a listed word's beats?** Only capitals and hyphens tell REC-ord from
  re-CORD, or RUTH from ruth, in the list's labels. Remove gives the beats for just that reason.
- **Should the dancer be in sight when a dance is finished?** At 375 by 553 px, picking the last word
  plays the whole dance with the stage scrolled off the screen. So does Watch it at 740 by 360 px.
- **Should a syllable have a least size?** On one pulse of a reel, STRAIGHT is written 4.8 px high on a
  screen 320 px wide, and 7 px on one of 1280.
- **Should homemade routines be told apart in Dances?** Lay words on one of four bars, change a beat
  in its last bar, and press Fill it with words. The sheet is blank, and the words are under the first
  of two entries that look the same.
- **Should a reload stay on its own tab's dance?** It goes to the one that any tab opened last, even if
  this tab has played since. No words are lost.
- **Should a double click on a word lay it twice?** It does with YES-ter-day, whose last letter leaves
  the list as it was. A double tap lays it once.

### Tried, and found right

- All ten dances, finished and played on the real audio clock. Every heel and toe was scheduled within
  a millisecond of its pulse, and no sound was scheduled late. Each syllable lit within 40 ms of its
  tap, or 100 ms in the three that I also ran 6 times slower.
- 24 random homemade routines of 2, 4 and 8 bars, with held steps. The fewest words, par and the medal
  matched a separate solver, and the words were the same after a reload and through a link.
- At full speed, double clicks and taps on Next, Go back, Undo, Start over, Close, a dance, Fill it with
  words and Try it with my own words. Enter held on Take back took one word.
- A whole eight-bar reel typed at 30 ms a key, 6 times slower. Enter with the pointer on another word,
  150 presses of Down, and picking a word while an input method was composing.
- Dark mode, and keeping the next step in sight in seven short windows, down to 320 px high.
- Copy a link over plain http. With copying blocked, the link is shown.
- A browser that was killed 8 s after the last move kept everything. After 1 s it lost that visit's
  words, which the owner has accepted.

I read both word lists, with no dictionary, and saw no wrong stress. I read the accessibility tree but
used no screen reader, and I didn't listen to the sound.
