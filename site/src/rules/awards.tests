import ./compass { Heading }
import ./game { sample_game }

const right_notes = Trio {
  gran: Note { delay: 1, pin: 4 },
  dad: Note { delay: 2, pin: 7 },
  pip: Note { delay: 3, pin: 10 },
}

// The shows start after two turns.
fn stars(turns: [Heading], guesses: Trio<Note>) -> Text {
  var played = sample_game(turns)
  played.bolt()
  Award.all.filter(award => award.is_earned(played, guesses, 2)).map(award => award.name).join(" ")
}

test "one wrong or missing delay costs that star alone, whoever's it is" {
  var guesses = right_notes
  guesses.get(each(Relative.gran, Relative.dad, Relative.pip)).delay = each(none, some(4))
  expect stars([7], guesses) == "pictures in_time pins"
}

test "one wrong or missing pin costs that star alone, whoever's it is" {
  var guesses = right_notes
  who = each(Relative.gran, Relative.dad, Relative.pip)

  // Each of these is a notch from someone's transmitter.
  guesses.get(who).pin = each(none, some(3), some(8), some(11))
  expect stars([7], guesses) == "pictures in_time delays"
}

test "the right answers under the wrong names earn nothing" {
  swapped = Trio { ..right_notes, gran: right_notes.dad, dad: right_notes.gran }
  expect stars([7], swapped) == "pictures in_time"
}

test "the first two stars go by where and when the aerial is bolted, and the others don't" {
  expect stars([0, 8], right_notes) == "pictures in_time delays pins"
  expect stars([0, 8, 8], right_notes) == "pictures delays pins"
  expect stars([8, 9], right_notes) == "delays pins"
  expect stars([], right_notes) == "delays pins"
}
