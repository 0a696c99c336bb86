import ./routine { jig }

const scale = Tune { sharps: "F", melody: "C3 DEF|f2g b3", roots: "CG DD" }

fn played(voice: Voice, notation: Str) -> List<(Int, Int, Int)> {
  notes = scale.notes(jig(notation)).filter(note => note.voice == voice)
  notes.map(note => (note.pitch, Int(note.start), Int(note.length)))
}

test "the fiddle plays the melody, with the signature's sharps in both octaves" {
  expect played(:fiddle, "XxxXxx|XxxXxx")
    == [(60, 0, 3), (62, 3, 1), (64, 4, 1), (66, 5, 1), (78, 6, 2), (79, 8, 1), (83, 9, 3)]
}

test "a shorter routine gets the tune's last bars" {
  expect played(:fiddle, "XxxXxx") == [(78, 0, 2), (79, 2, 1), (83, 3, 3)]
  expect played(:bass, "XxxXxx") == [(38, 0, 3), (38, 3, 3)]
}

test "the guitar answers each bass note with an open chord" {
  expect played(:guitar, "XxxXxx|XxxXxx")[..6]
    == [(48, 2, 1), (55, 2, 1), (60, 2, 1), (55, 5, 1), (62, 5, 1), (67, 5, 1)]
}

test "a tune suits a routine only if it has enough bars, all full and with two bass notes" {
  expect scale.suits(:jig, 2) and not scale.suits(:jig, 3) and not scale.suits(:reel, 2)
  slip = each(
    Tune { ..scale, melody: "C3 DE|f2g b3" },
    Tune { ..scale, melody: "C3 DEF|f2g b4" },
    Tune { ..scale, roots: "CG" },
    Tune { ..scale, roots: "CG DDD" },
  )

  expect not slip.suits(:jig, 2)
}
