# Words for Hard Shoes

Fill the bars of a jig or a reel with words whose stresses match the steps, and hear a dancer beat
them out, with a cup of tea on each shoulder.

Pick a word from the list, or type one and press Enter. A big disc is a heavy step and wants a
stressed syllable, and a small ring wants an unstressed one. Each word starts with the last letter of
the one before: *BUT-ter-fly, YES-ter-day, YO-del-er, RAIN*. The fiddler joins in for each bar that
you complete. There are ten dances and over 3,000 words, and you can teach the dancer more. You can
also make up your own steps, and send a finished dance to a friend as a link. Your words, medals and
steps are kept in the browser.

    stet run --watch      # serves it at http://127.0.0.1:8080
    stet test             # runs the tests, a few of which need Chromium
    stet test --scripts   # also checks the built page's sound, speed, double presses and contrast
    stet prove            # proves the claims
    stet release          # writes the site to site/dist

It's written in Stet, whose pages are experimental. It has only been tried in Chromium.

## Teaching your own words

Type a word that isn't listed, and press **Teach it**. Press between its letters to divide it into
syllables, and press each syllable that's stressed. **Hear it** taps it out. **Keep it** teaches it
and tries it as the next word, and it stays taught even if it doesn't fit. **My words** lists what
you've taught, teaches more without laying anything, and has a **Remove** button for each.

- A taught word has only letters, read as in typing, and one to six syllables of one to ten letters
  each. With two or more, at least one is stressed.
- A word has two pronunciations at most, counting built-in ones, and their beats must differ. You can
  teach 500 pronunciations. A refusal says why, and leaves what you entered.
- Taught words are listed words, and are marked as yours in the list and on the sheet. Dead ends and
  "Go back" count them at once. A hint keeps to built-in words whenever those can finish the dance.
- If a typed word's built-in and taught pronunciations both fit, the built-in one is laid, unless the
  typed syllables choose yours, as in yode-ler.
- A dance that has a taught pronunciation in it wins silver at most, and the page says why. Teaching
  changes no par or medal, and no dance except to bring back waiting words, as below. It isn't a
  hint, and doesn't end the offer of Undo.
- They're saved, and open tabs share them. If they can't be read, they're set aside and you're told,
  as with progress.
- A link gives the taught words that its dance uses, and shows them as the sender's. Watching it
  teaches nothing. It's refused if it gives a word that couldn't be taught, or uses one that's
  neither built in nor given, even if you've taught that word yourself.
- Teach it shows whenever what's typed isn't a whole listed word. Hyphens or spaces in the word to
  teach divide it, and retyping it clears its marks. Enter there goes on to the marking.
- Typing that isn't divided at all lays the built-in pronunciation. So if yours has one syllable and
  both fit, pick it from the list.

### Removing one

- Remove takes one pronunciation, without asking, and the page says which. My words stays open, and
  what you were entering there is left alone. Built-in words can't be removed.
- A removed pronunciation is no longer listed. It's gone from My words, the list and typing, and
  hints and dead ends stop counting it at once. It no longer counts toward the 500, or toward its
  word's two.
- It stays removed, in every tab and after a reload, until you teach it again. Every other
  pronunciation stays listed, and no par changes.
- Only listed words can be on a sheet. So if taught words are removed or lost, a dance of yours stops
  before the first of them, and keeps its best medal. That word and those after it wait, and are saved.
- When it's taught again, by either dialog and in any tab, they come back at once, as far as they're
  listed. Keep it doesn't also lay a word that the open dance was waiting for, even one that waits
  behind another, since that would give up the rest.
- A hint or a refused word leaves them waiting. Laying a word, taking one back or starting over gives
  them up.
- Removing doesn't end the offer of Undo. Undo gives back the waiting words too, and stops before a
  word that has been removed since.
- Remove says how many dances it has cut short. The sheet says which word a dance stops before, and
  what brings the words back or gives them up, for as long as they wait. So does Teach it.
- A hint that counted on the removed word is withdrawn, but still counts as a hint.
- A link that you've sent still has the word, since it gives its own taught words.
- The focus goes on to the next word's Remove, or else the one before's, or else the empty list. A
  screen reader hears each button's word and its beats, since RUTH and ruth sound alike.

## The rules, and how they're checked

These are proved, for any words and any routine.

- **Each syllable takes one step, every stress matches, and each word starts with the last letter of
  the one before.** No chain that breaks these rules can exist (chain.stet). A word's syllables and
  stresses are the ones that its hyphens and capitals mark (word.stet).
- **Only listed words are laid, in either pronunciation.** A word is accepted exactly when one of its
  listed pronunciations keeps the rules, and the one that you picked is used if it does. A word
  that's refused changes nothing (play.stet).
- **A dead end is found exactly when no chain of listed words can fill the remaining steps.**
  Otherwise the solver gives an ending that keeps the rules, and no ending has fewer words. Its count
  for "Go back" is the fewest words that leave the dead end (solver.stet).
- **A pronunciation is taught exactly when it keeps the limits on syllables, letters, stress, beats
  and numbers that are given above.** It's added to those that were taught before, and a refusal
  changes nothing. Words from storage or a link are accepted on just the same terms (lexicon.stet).
  The listed words are the built-in ones and the taught ones, and no others.
- **Removing takes just that taught pronunciation.** Every other one stays listed, no built-in one is
  ever taken, and the removed one can be taught again (lexicon.stet).
- **Only listed words are ever on the sheet, also after Undo.** It has all of the dance's words up to
  the first that isn't listed, and the rest wait (play.stet).
- **Removing and teaching never cost the open dance a word.** They leave the hint and the offer of
  Undo alone, and once the same words are listed again, the dance is just as it was. Teaching adds to
  the sheet only words that were waiting. No move but laying, taking back and starting over gives up
  a word (play.stet). That Keep it lays nothing more is only tested.
- **The judge gives gold only if every word is a built-in pronunciation** (judge.stet). The rest of
  the judging, and par, are only tested.
- **There's an ending to hint whenever listed words can finish the dance, and it's all built-in words
  whenever those can** (solver.stet).
- **A routine's steps are in order, fill whole bars, and lie in the bars that they name.** They're
  just the beats that it was made from. Any one to eight whole bars make a routine, if each begins
  with a step (routine.stet).
- **In the score of a chain, each syllable is one tap: a heel if it's stressed, and otherwise a toe**
  (score.stet).
- **That score has the tune for just the completed bars.** They have all of their notes, the fiddle
  sounds on every pulse of them, and no note runs past them (score.stet). Every note lies in the bar
  that it names (tune.stet).
- **A dance comes back as it was saved, with its waiting words, in the same pronunciations.** So does
  one that was sent, if all its words are listed. Whatever is loaded keeps the rules, and has no word
  that wasn't saved or sent (progress.stet, play.stet, link.stet). If a saved word has been damaged,
  keeping the words before it is only tested.
- **A friend's link is only watched.** No move changes its words, and it's never saved over your own
  words or medals. A link that you make gives just the taught words that are in its dance, and your
  friend sees just those as taught (link.stet, play.stet, progress.stet). That watching teaches
  nothing is only tested.
- **Undo gives back just the words that Start over took, waiting or not, in the same pronunciations,
  and the hint if there was one.** It's never offered once a word is laid or a hint is taken, nor
  on words that were just loaded or sent, so it can't replace newer work in its own tab (play.stet).
- **Saving a dance leaves the other dances alone, and never loses or lowers a medal.** Opening one
  changes no saved words or medals. Neither loses a homemade routine (progress.stet).

The proofs about saving and links stop at words as they're marked, such as BUT-ter-fly. Their trip
through the browser's storage or the address bar, and finding a dance by its name, are only tested.

A proof says nothing about a call that panics, or about what the page draws or which rule a button
calls. The compiler checks that the page's code writes to storage only where it opens a dance, saves
one, teaches or removes a word, sets aside unreadable taught words, changes the routine that's being
made up, or sets the pace or the muting (app.stet).

The proofs rest on two things that are checked on every call, at run time. One is that a tune is
written in full bars of its routine's meter, which is also tested for all ten tunes. The other is
that the solver and the score are given a chain on their own steps.

These are only tested.

- The buttons make the moves that they name, and each move is saved. The page shows the chain and
  the warning, and takes its hints and par from the solver. Two tabs keep up with each other.
- The medal after Undo is the one from before. The offer ends when another dance is opened or
  another tab changes this one, and outlasts any other move, teaching or removing in another tab.
- Enter lays no word but one that was hinted, typed whole or chosen, and lays it as it was marked.
  Every listed word is found with accents too.
- The words, the pace and the routine that's being made up are all there after a reload. If the
  progress or that routine can't be read, it's set aside and the player is told.
- A word is taught as it was divided and stressed, by mouse, touch or keyboard, and a refusal gives
  the right reason. Taught words are saved, shared by tabs, marked, and set aside if they're damaged.
  The warning is worked out from them too, and par isn't.
- Remove takes the word that it names, by mouse, touch or keyboard, and a held key takes only one.
  The word stays removed in every tab and after a reload, and par and medals stay as they were. The
  messages, the focus and the withdrawing of a hint are as they're described here.
- A double press makes one move. test/every_control.mjs tries each kind of control, with a second
  press that reaches the page late, and test/double_press.mjs slows the processor six times. Both use
  Chromium's emulated mouse and touch screen, and not a real phone.
- With 500 of the longest words taught, test/full_list.mjs times the built page. Its slowest steps,
  which draw all 500, take up to about 0.7 s on a desktop computer, and a removal about 0.3 s.
- The sheet, the messages and the word list stay on the paper, on screens from 320 px wide. The
  teaching dialogs and their Remove buttons fit that width, even with the longest word.
- In a high-contrast theme, dark or light, the discs, the empty places, each word's ends, the syllable
  that's being danced, the divisions and whatever is chosen can all be seen. test/high_contrast.mjs
  reads the pixels in Chromium's emulation of forced colors. It hasn't been tried on Windows.
- The whole stage is in sight through a dance, in windows down to 330 px high.
- The notation of routines and tunes is read rightly, and each note has its written pitch.
- The score reaches the speaker at the right times. test/sound.mjs records the built page playing
  The Kesh, and finds each tap within a millisecond of its pulse, and the melody's pitch on every
  pulse. It also hears stopping, muting and interrupting, and sees that a syllable isn't lit until a
  lagging speaker would sound it. It uses Chromium's offline audio and a clock of its own, so it says
  nothing about a real device's delays or dropouts.
- The instruments are in tune, and a heel sounds louder and deeper than a toe. The sound has been
  measured, but nobody has listened to it yet.
- The right end of a shoe meets the floor as each tap sounds, and the shoulders never move. The
  fiddler holds his bow.
- Every built-in dance can be finished, and can win gold.
- Medals are awarded, and homemade routines work, as they're described here.

The words' stresses were marked by hand, and mostly follow American speech. Tests check how the list
is written, but nothing checks it against a dictionary. The tunes are traditional, and were written
down from memory, some with a new ending.

## Other rules

- The first word may start with any letter, a word may cross a bar line, and a word may be repeated.
- A step may be held for longer than the others, and still takes one syllable.
- A long word's second stress is heavy, as in AL-li-GA-tor. The top of words.txt has the details.
  Small words, such as "and" and "than", are listed both stressed and unstressed, and a word such as
  "fifteen" is both FIF-TEEN and fif-TEEN.
- If you pick a pronunciation that doesn't fit and the word's other one does, that one is used.
- Enter tries only a whole listed word that was typed, or a word that was chosen with the arrows.
  Otherwise it leaves the typing, and says that the word isn't in the list. The list shows the words
  that begin that way, and the first Down chooses the first of them. More typing forgets that choice.
  While you type, the sheet holds up only a word that Enter would try.
- A typed vowel with an accent or a diaeresis, small or capital, counts as its plain letter. So do ç
  and ñ. Apostrophes, straight or curly, are ignored.
- If both of a typed word's pronunciations fit, type the syllables to choose, as in fam-i-ly.
- A click or tap is the second half of a double press if it's made within half a second of the one
  before, and within 24 px of it. It does nothing, whatever has come under it and however slow the
  device. Only quick presses on Take back, or on the beats in Make your own, each count. So does
  every key.
- The last word, Watch it, Dance my words and Hear the steps all scroll the whole stage into sight,
  even if that leaves the medal below the window. The page then stays where the player puts it, and
  only the sheet scrolls to follow her. The medal still takes the focus, for a screen reader.
- A dead end is a warning, so words that fit can still be laid.
- Gold takes no more words than par, no word twice and no hints. Any two of those win silver, and
  finishing wins bronze. Par is the fewest words that can fill the routine, plus one for every two
  bars, rounded up. It counts only the game's first words (words.txt), and neither the ones that
  were built in later (later_words.txt) nor taught ones. Those would lower some routines' par, and
  with it the medal of words that were saved before.
- A hint counts until you start over, which forgets it. A hint may repeat a word, so hints alone may
  win just bronze.
- Start over can be undone. Undo brings back the same words, in the same pronunciations, and a hint
  that counted before counts again. It's saved like any move. It's offered until a word is laid, a
  hint is taken, another dance or a link is opened, the page is reloaded, or another tab changes this
  dance.
- A friend's link is only watched. It changes none of your words or medals. Its words after the last
  step are ignored, so it still works with a sentence's full stop after it.
- Saved progress that can't be read is set aside, under "progress.unread", and the player is told on
  that visit that they're starting afresh. A tab that had read it before it was damaged goes on from
  what it had, and says so. A routine that was being made up is set aside too, and if that means
  starting afresh, its dialog says so.
- Tabs that are open on the same dance show the same words, and a hint in one counts in them all.
  All tabs share the pace and the muting, and changing either stops the dancer in each.

## Limits

- A homemade routine needn't be able to win gold. A long run of light steps, with no heavy one, can't
  be filled without a repeat.
- A homemade routine has no name, and no way to be removed, for now.
- A long syllable shrinks to fit its step, and on a narrow screen it can be very small.
- If Take back moves from under a quick second tap, as it can on a narrow phone, that tap may do nothing.
- The word list doesn't speak its beats. A screen reader gets only a word's capitals and hyphens.
- One damaged taught word sets them all aside. The dances that used them wait until they're taught again.
- Saves needn't outlast a killed browser, which can lose the last minute of them. Two tabs that save
  within a few milliseconds can lose one move, one taught word or one removal.

## The code

The page is all in site/src.

| Part | Files |
|-|-|
| The rules | word, lexicon, chain, play, solver, routine, score, judge |
| The words, dances and tunes | words.txt, later_words.txt, word_list, dances, tunebook, tune, piece |
| Other plain logic | typing, search, lesson, slots, advice, draft, progress, link, cues, synth, pose |
| A lemma | joining |
| State | game, vocabulary, player, speaker, sharing, presses |
| Views | app, sheet, prompt, picker, finale, stage, dancer, controls, and the dialogs |

The page uses Stet's look, icons, dialog and toasts, and the word list is its combobox's list. Three
parts were left. Tabs show panels, and the length filter and the alphabet only narrow one list.
Shortcuts would have no work, since the keys belong to the word field. And extra/undo keeps a
history of every change, where only the last Start over is undone, under claims in play.stet. Its
button isn't in a toast, since the offer ends with a move and not with time. Nor is the message that
a word was removed, since on a phone toasts covered the last words' Remove buttons.
