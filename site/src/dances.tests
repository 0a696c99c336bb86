import ./chain { Chain }
import ./solver { Solver }
import ./word { Stress }
import ./word_list

test "the listed words can fill every dance" {
  steps = each(Dance.all).routine().stresses()
  expect Solver(word_list.load(), steps).finish(Chain(steps)) is not none
}

// "that" may be stressed or not, and can follow itself.
test "the listed words can fill any steps that a player makes up" (steps: [Stress; 12]) {
  list = word_list.for_par().filter(word => word.first_letter() == 't')
  expect Solver(list, steps).finish(Chain(steps)) is not none
}
