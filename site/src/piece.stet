// Something to fill with words: one of the game's dances, or a routine that a player made up.
import ./chain { Chain }
import ./dances { Dance }
import ./routine { Meter, Routine }
import ./score { Score }
import ./tune { Note, accompanies }
import ./tunebook { tune_of }

pub type Piece = listed(Dance) | homemade(Routine)

pub fn Piece.routine(self) -> Routine {
  match self {
    :listed(dance) => dance.routine()
    :homemade(routine) => routine
  }
}

pub fn Piece.title(self) -> Text {
  match self {
    :listed(dance) => dance.title
    :homemade(routine) => "A Homemade {routine.meter.label}"
  }
}

// A homemade routine borrows a tune in its meter.
pub fn Piece.notes(self) -> List<Note> {
  claim accompanies(result, @routine())

  dance: Dance = match self {
    :listed(dance) => dance
    :homemade(routine) => if routine.meter == :jig { :swallowtail } else { :cooley }
  }

  tune_of(dance).notes(@routine())
}

pub fn Piece.score(self, chain: Chain) -> Score { score.of_words(@routine(), @notes(), chain) }

pub fn Piece.next(self) -> Piece? {
  :listed(dance) = self else return none
  Piece.listed(try Dance.all.get(Int(dance) + 1))
}

// What the piece is saved under. A homemade one's key spells it out, as in "jig.XxxX--".
pub fn Piece.key(self) -> Text {
  match self {
    :listed(dance) => dance.name
    :homemade(routine) => "{routine.meter.name}.{routine.notation()}"
  }
}

pub fn Piece.from_key(key: Str) -> Piece? {
  (name, some(notation)) = key.cut('.') else return Piece.listed(try Dance.from_name(key))
  Piece.homemade(try Routine.read(try Meter.from_name(name), notation))
}
