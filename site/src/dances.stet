// The routines that come with the game, from the easiest to the hardest.
import ./routine { Meter, Routine }

pub table Dance | title: Str              | meter: Meter | notation: Str {
  kesh          | "The Kesh"              | :jig         | "Xxx Xxx|Xxx X--"
  soldier       | "Soldier’s Joy"         | :reel        | "XxXx XxXx|XxXx X---"
  washerwoman   | "The Irish Washerwoman" | :jig         | "Xxx Xxx|Xxx X-x|Xxx Xxx|X-x X--"
  mcleod        | "Miss McLeod’s"         | :reel        | "X-Xx XxXx|X-Xx XxX-|XxXx Xxxx|XxXx X---"
  ocean         | "Out on the Ocean"      | :jig         | "X-x Xxx|XxX X-x|Xxx X-X|xXx Xxx"
  maggie        | "Drowsy Maggie"         | :reel        | "XxxX xxXx|X-Xx XxxX|xXxx XxXx|XxxX X-X-"
  swallowtail   | "The Swallowtail"       | :jig         | swallowtail_steps
  cooley        | "Cooley’s"              | :reel        | cooley_steps
  morrison      | "Morrison’s"            | :jig         | morrison_steps
  spear         | "The Silver Spear"      | :reel        | spear_steps
}

const swallowtail_steps = "Xxx Xxx|Xxx XxX|Xxx Xxx|XxX xXx|Xxx Xxx|Xxx X-x|XxX xXx|Xxx X--"

const cooley_steps =
  "XxXx X-Xx|X-Xx XxxX|xXxx XxXx|XxXx Xxxx|" + "XxXx X-Xx|X-Xx XxxX|xXxX xxXx|XxXx X---"

const morrison_steps = "X-- X--|Xxx XxX|xXx X-x|xXx xXx|X-X X-x|Xxx xXx|X-x xXx|xXx Xxx"

const spear_steps =
  "XxX- XxxX|xxXx xxXx|XxX- xXxx|xXxX X-Xx|" + "XxxX xxXx|xxXx XxxX|X-xX X-xx|Xxxx X-xx"

pub fn Dance.routine(self) -> Routine {
  Routine.read(@meter, @notation) else panic("the steps of {@title} are badly written")
}
