import ./chain { Chain }
import ./solver { Solver }
import ./word_list

test "the listed words can fill every dance" {
  steps = each(Dance.all).routine().stresses()
  expect Solver(word_list.load(), steps).finish(Chain(steps)) is not none
}
