import test_tabs { css, open_blank_tab, open_tab, wait }
import ./cues { Cue }
import ./helpers { SilentSpeaker, enter, last_played, taps }

with test_tabs, Speaker = SilentSpeaker {}

fn melody() -> List<Int> {
  last_played()
    .filter_map(cue => if cue.sound is :note(:fiddle, pitch, _) { some(pitch) } else { none })
}

// The last two bars of The Kesh are "edd gdd" and "BAF G3", with F sharp.
const first_bar: List<Int> = [76, 74, 74, 79, 74, 74]
const second_bar: List<Int> = [71, 69, 66, 67]

test "each word is beaten out from the start of its bar, with the tune once that's full" {
  tab = open_tab("/")
  enter(tab, "butterfly")
  expect taps() == "Xxx" and melody() == []
  enter(tab, "yodel lagoon")
  expect taps() == "XxxXxxX" and melody() == first_bar
  enter(tab, "nor")
  expect taps() == "Xx" and melody() == []
  tab.click("Dance my words")
  expect taps() == "XxxXxxXx" and melody() == first_bar
}

test "the last word sets off the whole dance, twice through" {
  tab = open_tab("/")
  enter(tab, "butterfly yesterday yodeler rain")
  expect taps() == "XxxXxxXxxX".repeat(2)
  expect melody() == first_bar + second_bar + first_bar + second_bar
}

test "a bar loses its tune when a word is taken back from it" {
  tab = open_tab("/")
  enter(tab, "butterfly yesterday")
  tab.click("Take back")
  expect tab.is_disabled("Stop")
  tab.click("Dance my words")
  expect taps() == "Xxx" and melody() == []
}

test "the steps can be heard before there are any words, at each pace" {
  (label, pulses_a_second) = each(("Slow", 3.22), ("Steady", 4.6), ("Lively", 5.75))
  tab = open_tab("/")
  expect tab.is_disabled("Dance my words")
  tab.click(label)
  tab.click("Hear the steps")
  expect taps() == "XxxXxxXxxX" and melody() == []
  for pulse, cue in last_played() { expect (cue.at * pulses_a_second - F64(pulse)).abs() < 0.001 }
}

test "the sheet lights each syllable as it's danced, in both rounds" {
  tab = open_tab("/")
  enter(tab, "butterfly yesterday yodeler rain")
  wait(100ms)
  for _ in 0..2 {
    for syllable in "BUT ter fly YES ter day YO del er RAIN RAIN RAIN".words() {
      expect tab.texts(css(".sounding")) == [syllable]
      wait(217ms)
    }
  }

  wait(1s)
  expect tab.count(css(".sounding")) == 0 and tab.is_disabled("Stop")
}

test "whatever stops the dancer stops the sound" {
  tab = open_tab("/")
  enter(tab, "butterfly")
  wait(100ms)
  expect tab.count(css(".sounding")) == 1 and Speaker.hush.calls.is_empty()
  tab.click(each("Stop", "Take back", "Start over", "Slow", "Mute"))
  wait(100ms)
  expect tab.count(css(".sounding")) == 0 and Speaker.hush.calls.size == 1
}

test "while the page is muted, the dance goes on in silence" {
  tab = open_tab("/")
  tab.click("Mute")
  enter(tab, "butterfly")
  wait(100ms)
  expect last_played() == [] and tab.texts(css(".sounding")) == ["BUT"]
  tab.click("Mute")
  tab.click("Dance my words")
  expect taps() == "Xxx"
}

test "the pace and the muting outlast a reload" {
  tab = open_tab("/")
  tab.click("Lively")
  tab.click("Mute")
  tab.reload()
  expect tab.attribute("Lively", "aria-pressed") == "true"
  tab.click("Hear the steps")
  expect Speaker.play.calls.size == 1 and last_played() == []
}

test "a pace and muting that can't be read go back to the usual ones, with no warning" {
  tab = open_blank_tab()
  tab.store(:local, "settings", each("[", `{"pace":"frantic","is_muted":true}`))
  tab.visit("/")
  expect tab.attribute("Steady", "aria-pressed") == "true"
  expect tab.attribute("Mute", "aria-pressed") == "false"
  expect tab.count(css(".toast, [role=alert]")) == 0
  tab.click("Lively")
  tab.reload()
  expect tab.attribute("Lively", "aria-pressed") == "true"
}

test "eight bars are danced only once" {
  steps = "X-----".repeat(8)
  tab = open_tab("/?dance=jig.{steps}&words=DRUM.MOON.NET.TEA.ARM.MAP.PIG.GOAT")
  tab.click("Watch it")
  expect taps() == "XXXXXXXX"
}

test "muting in one tab silences the dance in another" {
  (dancing, other) = (open_tab("/"), open_tab("/"))
  dancing.click("Hear the steps")
  other.click("Mute")
  expect dancing.attribute("Mute", "aria-pressed") == "true"
  expect Speaker.hush.calls.size == 1
}

test "whichever tab sets the pace or the muting, a dance that goes on agrees with its buttons" {
  set_time_limit(2m)
  buttons = ["Slow", "Lively", "Mute"]
  tabs = [open_tab("/"), open_tab("/")]
  dancing = tabs[0]
  tabs[each(0, 1)].click(each(buttons))
  dancing.click("Hear the steps")
  tabs[each(0, 1)].click(each(buttons))

  // If it has stopped, it must have been hushed. The next one has to agree too.
  if dancing.is_disabled("Stop") {
    expect Speaker.hush.calls.size == 1
    dancing.click("Hear the steps")
  }

  expect last_played().is_empty() == (dancing.attribute("Mute", "aria-pressed") == "true")
  if last_played().get(1) is some(second_tap) {
    shown = Pace.all.first_where(it => dancing.attribute(it.label, "aria-pressed") == "true")
    expect (second_tap.at * 4.6 * (shown?.speed else panic("no pace is shown")) - 1.0).abs() < 0.001
  }
}
