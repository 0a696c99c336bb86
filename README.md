# Words for Hard Shoes

Fill the bars of a jig or a reel with words whose stresses match the steps, and hear a dancer beat
them out, with a cup of tea on each shoulder.

Pick a word from the list, or type one and press Enter. A big disc is a heavy step and wants a
stressed syllable, and a small ring wants an unstressed one. Each word starts with the last letter of
the one before: *BUT-ter-fly, YES-ter-day, YO-del-er, RAIN*. The fiddler joins in for each bar that
you complete. There are ten dances and about 2,200 words. You can also make up your own steps, and
send a finished dance to a friend as a link. Your words and medals are kept in the browser.

    stet run --watch    # serves it at http://127.0.0.1:8080
    stet test           # runs the tests, a few of which need Chromium
    stet prove          # proves the claims
    stet release        # writes the site to site/dist

It's written in Stet, whose pages are experimental. It has only been tried in Chromium.

## The rules, and how they're checked

These are proved, for any words and any routine.

- **Each syllable takes one step, every stress matches, and each word starts with the last letter of
  the one before.** No chain that breaks these rules can exist. A word is accepted exactly when it
  keeps them, and one that's refused changes nothing (chain.stet).
- **A dead end is found exactly when no chain of listed words can fill the remaining steps.**
  Otherwise the solver gives an ending that keeps the rules, and no ending has fewer words. Hints and
  par come from that ending (solver.stet).
- **In the score of a chain, each syllable is one tap: a heel if it's stressed, and otherwise a toe.**
  A bar's notes are in that score exactly when all of its steps have syllables (score.stet). Which
  bar a step or a note belongs to is only tested.
- **Words that come from a link or from storage are listed ones,** and keep the same rules
  (progress.stet).

These are only tested.

- The page offers only listed words, uses either of a word's two pronunciations, shows the chain and
  the warning, and counts the words back out of a dead end.
- The score reaches the speaker at the right times, the instruments are in tune, and a heel sounds
  louder and deeper than a toe. The sound has been measured, but nobody has listened to it yet.
- The right end of a shoe meets the floor as each tap sounds, and the shoulders never move.
- Every built-in dance can be finished, and can win gold.
- Medals, saving, links and homemade routines work as they're described here.

The words' stresses were marked by hand, and mostly follow American speech. Tests check how the list
is written, but nothing checks it against a dictionary. The tunes are traditional, and were written
down from memory, some with a new ending.

## Where the brief was silent

- The first word may start with any letter, a word may cross a bar line, and a word may be repeated.
- A step may be held for longer than the others, and still takes one syllable.
- A long word's second stress is heavy, as in AL-li-GA-tor. The top of words.txt has the details.
  Small words such as "and" are listed both stressed and unstressed.
- If you pick a pronunciation that doesn't fit and the word's other one does, that one is used.
- A dead end is a warning, so words that fit can still be laid.
- Gold takes no more words than par, no word twice and no hints. Any two of those win silver, and
  finishing wins bronze. Par is the fewest words that can fill the routine, plus one for every two
  bars. A hint counts until you start over.
- A friend's link is only watched. It changes none of your words or medals.

## The code

It's all in site/src.

| Part | Files |
|-|-|
| The rules | word, chain, solver, routine, score, judge |
| The words, dances and tunes | words.txt, word_list, dances, tunebook, tune, piece |
| Other plain logic | search, slots, advice, draft, progress, cues, synth, pose |
| State | game, player, speaker, sharing |
| Views | app, sheet, prompt, picker, finale, stage, dancer, controls, and the dialogs |

The page uses Stet's look, icons, dialog and toasts, and the word list is its combobox's list. Three
parts were left. Tabs show panels, and the length filter and the alphabet only narrow one list.
Shortcuts would have no work, since the keys belong to the word field. And extra/undo keeps whole
copies of a document, where a chain only has to drop its last word.
