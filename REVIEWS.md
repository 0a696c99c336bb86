# Reviews

## 2027-01-09, of 26202f1

I read the rules, the state and the dialogs, and drove the built page in Chromium by mouse, touch and
keys. Two bugs turned up, both of which lose something that the player made.

### 1. Teaching a removed word again by Teach it erases the rest of its dance

**Input.** In a fresh browser, on The Kesh:

1. Teach KEN-ne-dy in My words. Enter kennedy, yesterday, yodeler, rain, for silver.
2. Remove KEN-ne-dy. The sheet says that the dance stops before it.
3. Enter "kennedy", press Teach it, mark it KEN-ne-dy, and press Keep it.
4. Choose The Kesh in Dances, or reload.

**Right answer.** All four words are back. README.md says of removed words, "If they're taught again
before that dance is changed, it's whole the next time that it's loaded." The player did nothing but
teach the word again, by the button that the page offered. Teaching it in My words at step 3 does
bring all four back.

**What it did.** The dance has only KEN-ne-dy. The other three words are gone from the saved progress,
with no warning and no Undo.

The same words are lost in two more ways, even when the word is taught again in My words, and the sheet
says "KEN-ne-dy is in My words again". One is to press Hint, which lays nothing. The other, if the
removed word wasn't the dance's first, is Start over ("That can be undone") and then Undo.

### 2. On a slow phone with a long list, a double tap on Remove removes two words

**Input.** Have 500 words taught: BREN-dan-aa, BREN-dan-ab, and so on to BREN-dan-tf. Use a touch
screen 390 px wide, with Chromium's CPU slowed 4 times (`Emulation.setCPUThrottlingRate`) to stand
for a phone. In My words, tap Remove beside BREN-dan-by twice, 180 ms apart. Send the second tap on
time, without waiting for the page to answer the first.

**Right answer.** Only BREN-dan-by goes, and 499 are left. README.md says "a double press takes only
one", and the ticket says that removing "leaves every other one listed".

**What it did.** BREN-dan-bz went too, and 498 were left. Only BREN-dan-bz was named in the message
that stayed. This happened in 5 tries of 5 at 4 or 6 times slower, and with 500 of the longest words
from 3 times slower. It didn't happen at full speed, with a mouse, with 100 words, or with 500
two-syllable words at 4 times slower. I had no real phone.

### For the owner to decide

- **Should a dance that's cut short warn before its later words are dropped?** They're saved but not
  shown, and laying any word drops them for good. So removing one early word can cost a whole
  eight-bar dance, and neither the page nor How to play says that the rest could be got back.
- **Should one damaged entry set aside all of the taught words?** With RUTH, KEN-ne-dy and a bad
  "bren-dan" in storage, My words starts empty and every dance that used them is cut short. The
  player is told, but the page has no way to get the good ones back.
- **Should Remove count a dance that was already cut short?** Lay kennedy, yesterday, yodeler, ruth,
  and remove KEN-ne-dy and then RUTH. The second message says that 1 dance "now stops before it",
  though that removal changed nothing on the sheet.

### Tried, and found right

- 600 random turns of teaching, removing, laying, hinting, Start over, Undo, reloading and changing
  dance in two tabs. The sheets, the taught words and the dead ends matched a separate model, which
  let a move drop a cut-short dance's later words.
- A tab that was frozen, or left and returned to by Back, while another laid and removed words.
- Full storage, where the player is told, and blocked storage, where play goes on.
- Links that were cut short, badly encoded, or had repeated, unused or clashing taught words, and
  homemade ones of 1 and 64 steps. None changed the visitor's words.
- Names with accents and apostrophes, letters and signs outside A to Z, and the longest word on
  screens 320, 740 and 1280 px wide.
- Double clicks and taps on Remove, Keep it and a listed word, and held keys on Remove, with 20 words.
- An eight-bar homemade reel, finished by hints alone.
- No built-in word has three pronunciations, or two with the same beats.

Two tabs that removed a word in the same millisecond lost one removal each time, and none at 100 ms
apart. The owner has accepted that limit. I didn't try a killed browser, the sound or a screen reader.
