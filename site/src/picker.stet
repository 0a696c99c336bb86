// The word list, and the field and filters that search it.
import widgets/combobox
import ./advice
import ./game
import ./marks { Mark, capital }
import ./moves
import ./remarks
import ./search { Length, Search }
import ./word { Word }

// This leaves room for the longest taught word, with hyphens and an accent after every letter.
pub const longest_typing = 130

var search = Search {}

// The word that the player is considering, which the sheet holds up against the next steps.
pub var trial: Word? = none

// A hint goes back to the list's first word, even if it leaves the list as it was.
var hints_given = 0

live results = @search.results(game.play.lexicon, game.sheet)

live placeholder = match game.sheet.next_letter() {
  some(letter) => "Type a word that starts with {capital(letter)}, or pick one"
  none => "Type a word, or pick one"
}

// What was typed was meant for steps that are no longer next.
task clear_typing {
  restart on game.sheet

  @search.typed = ""
  @search.hinted = none
}

// A hint may have counted on a word that has since been removed.
task withdraw_hint {
  restart on game.list

  word = @search.hinted else return
  if game.leads_on(word) { return }
  remarks.withdraw_hint()
  if @search.typed == word.marked() { @search = Search { ..@search, typed: "", hinted: none } }
}

pub fn give_hint() {
  if moves.hint() is some(word) {
    @search = Search { ..@search, typed: word.marked(), hinted: word }
  }

  @hints_given += 1
  focus_field()
}

// On a touch screen this would cover the list with a keyboard, so there it does nothing.
pub fn focus_field() {
  if not Window.matches_media("(pointer: coarse)") { Window.focus("word") }
}

pub view Picker(on.teach: Text) {
  // The list's first word is always active, but that only counts once the player has typed the
  // whole of it, or used the arrows.
  var has_used_arrows = false
  var pointed_at: Word? = none
  live list = combobox.choices(@results, mode: :always_open, on.pick: moves.lay(value))
  live is_typed_whole = @results.first()?.spelling == @search.spelling()
  live is_choosing = @has_used_arrows or @is_typed_whole
  live keyed = if @is_choosing and @list.active is some(index) { @results.get(index) } else { none }

  task hold_up {
    restart on @pointed_at, @keyed

    @trial = if @pointed_at is not none { @pointed_at } else { @keyed }
  }

  task start_afresh {
    restart on @search.typed, @results, game.sheet, @hints_given

    @has_used_arrows = false
    @pointed_at = none
    @list.start_over()
    Window.scroll("shelf", 0, 0)
  }

  fn press(key: KeyEvent) {
    @pointed_at = none
    if key.key == "Escape" { @search.typed = "" }
    if @is_choosing {
      _ = @list.press(key)
    } else if key.key is "ArrowDown" | "ArrowUp" {
      key.prevent_default()
      @has_used_arrows = not @results.is_empty()
    } else if key.key == "Enter" and not @search.spelling().is_empty() {
      remarks.say(:refusal(advice.not_listed(@search.typed.trim())))
    }
  }

  <div class="picker" class.choosing={@is_choosing}>
    <div class="tools">
      <div class="field">
        <input
          id="word"
          role="combobox"
          aria-label="Next word"
          aria-expanded="true"
          aria-autocomplete="list"
          aria-controls={@list.id}
          aria-activedescendant={if @is_choosing { @list.active_id } else { none }}
          placeholder={@placeholder}
          autocomplete="off"
          autocapitalize="none"
          spellcheck="false"
          maxlength={longest_typing}
          value={edit @search.typed}
          on.keydown={press(event)}
        />
        if not @is_typed_whole and not @search.spelling().is_empty() {
          <button on.click={on.teach(@search.typed.trim())}>"Teach it"</button>
        }
      </div>
      <Filters/>
    </div>
    if game.sheet.words.is_empty() { <Alphabet/> }
    <div id="shelf" class="shelf">
      <combobox.Listbox list={@list} popup_label="Word list" no_options={nothing_found()}>
        view row(word) {
          <Chip
            word={word}
            is_mine={game.play.lexicon.is_taught(word)}
            on.pointermove={@pointed_at = word}
            on.pointerleave={@pointed_at = none}
          />
        }
      </combobox.Listbox>
    </div>
  </div>
}

fn nothing_found() -> Text {
  if @search.spelling().is_empty() { return "No listed words get through these filters." }
  "No listed word starts with “{@search.typed.trim()}”."
}

view Filters() {
  <div class="lengths" role="group" aria-label="Syllables">
    <span>"Syllables"</span>
    <div class="segmented">
      for length in Length.all {
        <button
          class="small"
          aria-pressed={@search.length == length}
          on.click={@search.length = length}
        >
          {length.label}
        </button>
      }
    </div>
  </div>
  <label class="fitting">
    <input type="checkbox" role="switch" checked={edit @search.only_fitting}/>
    "Only words that fit"
  </label>
}

view Alphabet() {
  <div class="alphabet" role="group" aria-label="First letter">
    for letter in "abcdefghijklmnopqrstuvwxyz".bytes {
      <button
        class="plain"
        aria-pressed={@search.opening_letter == letter}
        on.click={
          @search.opening_letter = letter
          @search.typed = ""
        }
      >
        {capital(letter)}
      </button>
    }
  </div>
}

pub view Chip(word: Word, is_mine: Bool = false, ...span) {
  <span
    class="word"
    role="img"
    aria-label={if is_mine { "{word.marked()}, mine" } else { word.marked() }}
    ...
  >
    for index, stress in word.stresses key index {
      <span class="part"><Mark stress={stress}/>{word.marked_syllable(index)}</span>
    }
    if is_mine { <small class="whose">"mine"</small> }
  </span>
}
