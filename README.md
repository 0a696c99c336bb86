# Words for Hard Shoes

This is a game for anyone who taps out words on a table. You fill the bars of a jig or a reel with
words whose stresses match the steps, and a dancer beats them out with a cup of tea on each shoulder.
There are ten dances and over 3,000 words. You can teach her more words, make up your own steps, and
send a finished dance to a friend.

## Your first dance

The game is a web page written in Stet. Run this in the project's folder, and open
http://127.0.0.1:8080.

    stet run --watch

The page opens on The Kesh, which has ten steps. A big disc is a heavy step and wants a stressed
syllable, and a small ring is a light step and wants an unstressed one. Type each of these four words
in the field under the steps, and press Enter after it.

    butterfly    yesterday    yodeler     rain
    BUT-ter-fly  YES-ter-day  YO-del-er   RAIN
     ●   ○   ○    ●   ○   ○   ●   ○  ○     ●

Each word starts with the last letter of the one before. When you enter "rain", she dances the whole
jig to the fiddle, and you win a gold medal. Press **Next: Soldier’s Joy** to go on.

## The rules

### Laying words

The steps are written out on the *sheet*, and you *lay* words on them. Only *listed* words can be
laid, which are the built-in ones and those that you've taught.

- Each syllable takes one step, even a step that's held, and every stress has to match. The first word
  may start with any letter. A word may cross a bar line, and may be repeated.
- A long word's second stress is heavy, as in AL-li-GA-tor. The top of words.txt has the details.
- Some words have two pronunciations, such as "and", "than" and "fifteen". If you pick one that
  doesn't fit and the other does, the other is laid.
- If no listed words can fill the remaining steps, the page warns of a dead end, and offers to go back
  the fewest words that leave it. You can still lay words that fit.

### Typing

- Enter tries only a listed word that you've typed whole, or one that you've chosen with the arrows.
  While you type, the sheet holds that word up against the steps. Otherwise Enter leaves your typing,
  and says that it isn't in the list.
- The list shows the words that begin with your typing. The first press of Down chooses the first of
  them, and more typing forgets that choice.
- An accented vowel, ç or ñ counts as its plain letter, whether it's small or a capital. Straight and
  curly apostrophes are ignored.
- If both pronunciations fit, type the syllables to choose one, as in fam-i-ly. Otherwise a built-in
  one is laid before a taught one. So if yours has one syllable, pick it from the list.

### Hints and medals

- **Hint** suggests a word from which the dance can be finished. It keeps to built-in words whenever
  those can finish it, and it may repeat a word. Enter lays it just as it's marked. A hint counts until
  you start over.
- Gold takes no more words than par, no word twice and no hints. Any two of those win silver, and
  finishing wins bronze. A dance with a taught pronunciation in it wins silver at most, and the page
  says why. Each dance keeps its best medal, whatever happens to its words.
- Par is the fewest words that can fill the routine, plus one for every two bars, rounded up. It
  counts only the game's first words, in words.txt. Later or taught words would lower some pars, and
  with them the medals of dances that were saved before.

### Taking back, starting over and Undo

- **Take back** takes the last word, and **Start over** takes them all.
- **Undo** brings back all that Start over took: the same words in the same pronunciations, any that
  were waiting, and the hint if there was one.
- Undo is offered until you lay a word, take a hint, open another dance or a link, or reload, or until
  another tab changes this dance. Teaching and removing words don't end the offer.

### Teaching words

When your typing isn't a whole listed word, the page offers **Teach it**. Press between the letters to
divide the word, and press each syllable that's stressed. **Hear it** taps it out. **Keep it** teaches
it and tries it as the next word, and it stays taught even if it doesn't fit. **My words** lists what
you've taught, and teaches more without laying them.

- The word to teach is read as other typing is. Hyphens and spaces divide it, retyping it clears its
  marks, and Enter goes on to the marking.
- A word has only letters, in one to six syllables of one to ten letters each. If it has two or more
  syllables, at least one is stressed.
- A word has at most two pronunciations, counting built-in ones, and their beats must differ. You can
  teach 500 pronunciations. A refusal says why, and leaves what you entered.
- A taught word counts at once for dead ends, and is marked as yours in the list and on the sheet.
  Teaching isn't a hint.

### Removing words

- **Remove**, in My words, takes one taught pronunciation without asking. The page says which it was,
  and how many dances had it. The dialog stays open, with whatever you were entering.
- That pronunciation is no longer listed until you teach it again, and it no longer counts toward the
  500 or its word's two. Every other one stays listed, and built-in words can't be removed.
- A hint that counted on the word is withdrawn, but still counts against gold.
- The focus goes to the next word's Remove, or else the one before's, or else the empty list. A screen
  reader hears each button's word and its beats, since RUTH and ruth sound alike.

### Waiting words

- If a dance has a word that has been removed or lost, its sheet stops before that word, even after
  Undo. That word and those after it *wait*. The sheet and Teach it say so for as long as they do.
- When the word is taught again, by either dialog and in any tab, they come back at once, as far as
  they're listed. Teaching changes a dance in no other way, unless Keep it lays the word.
- Laying a word, taking one back or starting over gives the waiting words up. A hint or a refused word
  doesn't.
- Keep it lays no word that's waiting, even behind another, since that would give up the rest.

### Your own steps, and links

- In **Make your own**, you set out a jig or a reel of two, four or eight bars. It's then played like
  any other dance, and stays in **Dances**.
- **Copy a link** sends a finished dance. Your friend can only watch it, and that changes none of their
  own words, medals or taught words.
- A link gives the taught words that its dance uses, and marks them as the sender's. So it still works
  after you remove one. It's refused if it gives a word that couldn't be taught, or uses one that's
  neither built in nor given, even if the visitor has taught that word.
- Whatever follows a link's last step is ignored, so a sentence's full stop does no harm.

### The dancer

- A stressed syllable is a heel strike, and any other is a toe tap. The fiddler joins in for each bar
  that you've completed.
- The last word, **Watch it**, **Dance my words** and **Hear the steps** all scroll the whole stage
  into sight, even if that leaves the medal below the window. The medal still takes the focus. The page
  then stays where you put it, and only the sheet scrolls to follow her.
- Changing the pace or the muting stops her.

### Double presses

A click or tap does nothing if it's made within half a second and 24 px of the one before, whatever has
come under it and however slow the device. So a toggle such as Mute counts a double press once. Quick
presses on Take back, or on the beats in Make your own, do each count. Keys aren't under this rule.

### Saving and tabs

- Every move is saved in the browser, along with waiting words, medals, taught words, the steps that
  you're making up, the pace and the muting.
- Open tabs share all of that. Tabs on the same dance show the same words, and a hint in one counts in
  them all.
- If the saved progress or taught words can't be read, their text is set aside, under
  "progress.unread" or "taught.unread". You're told on that visit that you're starting afresh. A tab
  that had read them before the damage goes on from what it had, and says so.
- Steps that you were making up are set aside too, and their dialog says if you're starting afresh. If
  the pace and the muting can't be read, the page opens at Steady and unmuted, with no warning.

## Limits

- Stet's pages are experimental, and this one has been tried only in Chromium. Touch screens, slow
  phones and high-contrast themes were emulated there. It hasn't been tried on a real phone, on Windows
  or with a screen reader.
- The sound has been measured, but nobody has listened to it yet. The tunes are traditional, and were
  written down from memory, some with a new ending.
- The stresses were marked by hand, mostly as in American speech. Nothing checks them against a
  dictionary.
- A homemade routine may not be able to win gold, since a long run of light steps can't be filled
  without a repeat. It has no name, and it can't be removed.
- A long syllable shrinks to fit its step, and on a narrow screen it can be very small.
- If Take back moves from under a quick second tap, as it can on a narrow phone, that tap may do nothing.
- The word list doesn't speak its beats. A screen reader gets only a word's capitals and hyphens.
- One damaged taught word sets them all aside. The dances that used them wait until they're taught again.
- A browser that's killed can lose the last minute of saves. Two tabs that save within a few
  milliseconds can lose one move, one taught word or one removal.

## What's proved

The compiler proves these of the functions that hold the rules, for any words and any routine.

- **Laying.** No sheet breaks the rules of stress and letters, or has a word that isn't listed. A word
  is accepted exactly when one of its listed pronunciations fits, and the one that you picked is used
  if it does. A refused word changes nothing. A word's syllables and stresses are those that its hyphens
  and capitals mark (chain.stet, play.stet, word.stet).
- **Dead ends and hints.** The solver finds a shortest ending whenever there is one, and otherwise a
  dead end. Its count for going back is the fewest that will do. The ending to hint is all built-in
  words whenever those can finish (solver.stet).
- **Medals.** The judge never gives gold to a taught pronunciation (judge.stet).
- **Undo.** It gives back just what Start over took. It isn't offered after a word is laid or a hint is
  taken, nor on words that were just loaded or sent (play.stet).
- **Teaching and removing.** A pronunciation is taught exactly when it keeps the limits above, even if
  it comes from storage or a link, and a refusal changes nothing. Removing takes just that one, never a
  built-in one, and it can be taught again (lexicon.stet).
- **Waiting words.** The sheet has all of a dance's words up to the first that isn't listed. Only
  laying, taking back and starting over give a word up. Once the same words are listed again, the
  dance, its hint and its Undo are just as they were (play.stet).
- **Saving.** A dance comes back as it was saved, with its waiting words, and nothing that's loaded has
  a word that wasn't saved. Saving one dance leaves the others alone, and opening one changes no words.
  Neither loses or lowers a medal, or loses a homemade routine (play.stet, progress.stet).
- **Links.** A link gives just the taught words that its dance uses, and the dance arrives as it was
  sent. No move changes it, and it's never saved over your own (link.stet, play.stet, progress.stet).
- **Routines.** Any one to eight whole bars make a routine if each begins with a step. Its steps are
  just those beats, in order and in their own bars (routine.stet).
- **The score.** Each syllable is one tap of the right kind. The completed bars have all of their
  notes, with the fiddle on every pulse, and no note runs past them (score.stet, tune.stet).

These proofs say nothing of a call that panics, of what the page draws, or of which rule a button calls.
Those about saves and links stop at marked words, such as BUT-ter-fly. Two things that they rest on are
checked on every call: that a tune is written in full bars of its routine's meter, and that the solver
and the score are given words on their own steps. The compiler also checks that only the functions
named in app.stet write to storage.

## What's only tested

Every other rule above is only tested, mostly by playing the page in a simulated browser. That includes
what each button does and says, typing, par and the rest of the judging, and what Keep it lays. It also
includes tabs, damaged saves, the trip through storage or the address bar, finding a dance by its name,
and that watching a link teaches nothing. Tests check these too.

- Every built-in dance can be finished, and can win gold.
- The routines and tunes are read as they're written, the instruments are in tune, and a heel is louder
  and deeper than a toe.
- The right end of a shoe meets the floor as each tap sounds, her shoulders never move, and the fiddler
  holds his bow.
- The page and the teaching dialogs fit screens from 320 px wide, even with the longest word. The whole
  stage stays in sight through a dance, in windows down to 330 px high.
- Words can be taught and removed by mouse, touch or keyboard, and a held key removes only one.

The scripts in test/ try the built page in Chromium.

| Script | What it checks |
|-|-|
| sound.mjs | Each tap of The Kesh is within a millisecond of its pulse, and each note has its pitch. It also hears stopping, muting and a speaker that lags. It records offline, so it says nothing of a real device's delays. |
| double_press.mjs, every_control.mjs | A double press makes one move, on each kind of control, and when the device is slow. |
| high_contrast.mjs | Every mark, text and choice can be seen in a dark or a light high-contrast theme. |
| full_list.mjs | The page stays quick with 500 of the longest words taught. On a desktop computer, drawing them all takes about 0.6 s, and a removal about 0.3 s. |

## The code

    stet test             # runs the tests, some of which need Chromium
    stet test --scripts   # also runs the scripts in test/
    stet prove            # proves the claims
    stet release          # writes the site to site/dist

The page is all in site/src, where x.tests tests x.stet and x.css styles it.

| Part | Files |
|-|-|
| The rules | word, lexicon, chain, play, solver, judge, routine, score, progress, link, and a lemma in joining |
| The words, dances and tunes | words.txt, later_words.txt, word_list, dances, tunebook, tune, piece |
| Other plain logic | typing, search, lesson, slots, advice, draft, cues, synth, pose |
| The open dance | game holds it, moves changes it, and remarks has what's said of the last move |
| What's saved | saves has the dances, vocabulary has the taught words, and unreadable warns of damage |
| Dancing | shows says what to dance, player keeps the time, and speaker plays the sound |
| Other state | sharing opens and copies links, and presses drops double presses |
| Views | app, sheet, prompt, picker, finale, stage, dancer, controls, marks, rosette |
| Dialogs | teaching, composer, dance_list, help, modal |
| Tests that span files | waiting.tests, and two_tabs.tests, which plays at random against a model |
| Helpers | helpers.tests for the page's tests, and test/support for the scripts |

The page uses Stet's look, icons, dialog and toasts, and the word list is its combobox's list. Three of
Stet's parts were left out. Tabs show panels, whereas the filters here only narrow one list. Shortcuts
would have no work, since the keys belong to the word field. And extra/undo keeps a history of every
change, whereas only the last Start over is undone here. Undo isn't in a toast, since its offer ends
with a move and not with time. Nor is the message that a word was removed, since on a phone toasts
covered the last Remove buttons.
