// Two tabs teach, remove and lay words at random, and are compared with a plain model.
import random
import test_tabs { BrowserTab, css, open_tab }
import ./chain { Chain, chain_of }
import ./helpers {
  SilentSpeaker, enter, laid, my_words, remove_words, stops_before, teach, waiting,
}
import ./solver { Solver }
import ./speaker { Speaker }
import ./word { Word, word }
import ./word_list

with test_tabs, Speaker = SilentSpeaker {}

type Move = teach | remove | lay | take_back | hint | start_over | undo | reload | switch_tabs

// Two tabs on The Kesh, and what they should show. Moves are made in the first.
type Tabs {
  open: List<BrowserTab>,
  built_in: List<Word>,
  taught: List<Word>,
  // All the words that the player has laid and not given up.
  whole: Chain,
  // What Undo would bring back, in each tab that offers it.
  erased: Map<Int, Chain> = Map(),
}

fn Tabs.new(taught: Str, words: Str) -> Tabs {
  open: List<BrowserTab> = [open_tab("/"), open_tab("/")]
  if not taught.is_empty() { teach(open[0], taught) }
  enter(open[0], words)
  Tabs {
    open,
    built_in: word_list.load(),
    taught: taught.words().list().map(word),
    whole: chain_of("XxxXxxXxxX", words),
  }
}

fn Tabs.sheet(self) -> Chain {
  var sheet = copy @whole
  while sheet.words.any(way => not @built_in.has(way) and not @taught.has(way)) {
    sheet.take_back()
  }

  sheet
}

// Makes a move, if it can be made. `picked` is the word to teach or remove.
fn Tabs.make(edit self, move: Move, picked: Word?) {
  tab = copy @open[0]
  var sheet = @sheet()
  match move {
    :teach => if picked is some(new) {
      teach(tab, new.marked())
      has_room = @taught.count(way => way.spelling == new.spelling) < 2
      if has_room and not @taught.has(new) { @taught.push(new) }
    }
    :remove => if picked is some(gone) {
      remove_words(tab, gone.marked())
      @taught.retain(way => way != gone)
    }
    :lay => if @taught.first_where(way => sheet.accepts(way)) is some(next) {
      enter(tab, next.marked())
      sheet.add(next)
      @whole = sheet
      @erased.clear()
    }
    :take_back => if not sheet.words.is_empty() {
      tab.click("Take back")
      sheet.take_back()
      @whole = sheet
    }
    :hint => if tab.is_enabled("Hint") {
      tab.click("Hint")
      @erased.clear()
    }
    :start_over => if not @whole.words.is_empty() {
      tab.click("Start over")
      @erased[tab.number] = replace(edit @whole, Chain(sheet.steps))
    }
    :undo => if @erased.swap_remove(tab.number) is some(taken) {
      tab.click("Undo")
      @whole = taken
    }
    :reload => {
      tab.reload()
      _ = @erased.swap_remove(tab.number)
    }
    :switch_tabs => @open.reverse()
  }
}

fn Tabs.expect_as_modeled(self) {
  sheet = @sheet()
  is_dead_end = Solver(@built_in + @taught, sheet.steps).finish(sheet) is none
  listed = @taught.sorted_by(way => way.spelling[..]).map(way => way.marked()).join(" ")
  missing = @whole.words.get(sheet.words.size)
  for tab in @open {
    expect laid(tab) == sheet.marked_words().join(" ").replace("-", " ")
    expect tab.is_visible(css(".dead-end")) == is_dead_end and my_words(tab) == listed
    expect tab.is_visible("Undo") == @erased.has(tab.number)
    expect waiting(tab) == (missing.map(way => stops_before(way.marked())) else "")
  }
}

test "whatever two tabs teach and lay, both list it, and warn just when no words can finish" {
  set_time_limit(5m)
  var chance = random.new(each(1..=3))
  var tabs = Tabs("", "BUT-ter-fly YOKE")
  moves: List<Move> = [:teach, :lay, :take_back, :reload, :switch_tabs]

  // Any two of these that are spelled alike have different beats, and "eh" has one way too many.
  words = ["eh", "EH", "E-h", "hah", "HE-he", "EE-e-e", "e-EZ"].map(word)
  for _ in 0..25 {
    move = moves[chance.below(moves.size)]
    picked = if move == :teach { some(words[chance.below(words.size)]) } else { none }

    // The first two words stay, since only taught words lead on from them.
    if move != :take_back or tabs.whole.words.size > 2 { tabs.make(move, picked) }
    tabs.expect_as_modeled()
  }
}

test "whatever two tabs do, both show the player's words as far as they're listed" {
  set_time_limit(5m)
  var chance = random.new(each(1..=4))
  var tabs = Tabs("eh hah HE-he", "BUT-ter-fly YOKE eh hah")

  // Teaching and removing come up most, or the words would be given up before they could return.
  moves = Move.all + List.filled(3, Move.teach) + List.filled(3, Move.remove)
  for _ in 0..20 {
    var words = ["eh", "hah", "HE-he"].map(word)
    chance.shuffle(edit words)
    move = moves[chance.below(moves.size)]
    tabs.make(move, words.first_where(way => tabs.taught.has(way) == (move == :remove)))
    tabs.expect_as_modeled()
  }
}
