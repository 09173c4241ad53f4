test "a hint is counted once a turn, and never after the bolt" {
  var game = Progress {}
  entries: List<Entry> = [
    :hint,
    :note(:dad, Note {}),
    :hint,
    :turn(3),
    :hint,
    :turn(3),
    :bolt,
    :hint,
  ]
  var states = List<(Int, Bool)>()
  for entry in entries {
    game.record(entry)
    states.push((game.hint_count(), game.has_hint()))
  }

  expect states
    == [(1, true), (1, true), (1, true), (1, false), (2, true), (2, false), (2, false), (2, false)]
}

test "a link is the same as taking the turns that the game lacks" (
  earlier: Progress,
  more: List<Heading>,
) {
  var by_hand = copy earlier
  for heading in more { by_hand.record(:turn(heading)) }

  expect with_entry(earlier, :link(earlier.turns + more)) == by_hand
}

test "a link that lacks one of the game's turns changes nothing" {
  game = Progress { turns: [12, 12, 6], hints: [3] }
  linked: List<Heading> = each([], [12, 12], [12, 12, 7], [11, 12, 6, 18], [12, 6, 12, 12, 6])
  expect with_entry(game, :link(linked)) == game
}
