import ./game { sample_game }
import ./generator { Roof, Weather, generate }

test "every bearing is possible until someone shouts" {
  expect possible_bearings(Sight(sample_game([])), :gran, 1).size == 24
}

test "one shout leaves half of the compass" {
  // Gran says that going from 19 to 21 was better, so her transmitter is clockwise of 20.
  expect possible_bearings(Sight(sample_game([2])), :gran, 1)
    == [0, 1, 2, 3, 4, 5, 6, 7, 21, 22, 23]
}

test "the right delay finds the transmitter, and a wrong one finds nothing" {
  seen = Sight(sample_game([2, 2, 12, 8, 8]))
  expect possible_bearings(seen, :dad, 2) == [7]
  expect possible_bearings(seen, :dad, 1).is_empty()
  expect possible_bearings(seen, :dad, 3).is_empty()
}

// A careful player, who knows only what the page shows. They keep every theory that fits.
fn theories(seen: Sight, relative: Relative, weather: Weather) -> List<Heading> {
  var bearings = List<Heading>()
  for delay in 1..=weather.longest_delay { bearings += possible_bearings(seen, relative, delay) }

  bearings
}

// Counts the pairs of theories that neither the last few moves nor this one would tell apart.
fn doubt_after(game: Game, to: Heading, bearings: [Heading]) -> Int {
  path = game.path[game.path.size - 3..] + [to]
  var groups = Map<List<Shout>, Int>()
  for bearing in bearings {
    answers = List.filled_by(3, i => expected_shout(bearing, path[i], path[i + 1]))
    groups.get_or_insert(answers, 0) += 1
  }

  groups.values().sum(size => size * size)
}

fn turns_to_be_sure(roof: Roof) -> Int {
  var game = Game(generate(roof))
  while game.log.size < 40 {
    open = Relative.all.map(relative => theories(Sight(game), relative, roof.weather))
    if open.all(bearings => bearings.size == 1) { break }
    best = compass.all_headings.min_by(to => open.sum(bearings => doubt_after(game, to, bearings)))
      else 0

    // A hold now and then puts a marker in everyone's shouts.
    game.turn_to(if game.log.size % 9 == 1 { game.heading() } else { best })
  }

  game.log.size
}

test "a careful player can be sure of everything, usually in time" {
  set_time_limit(120s)
  weather = each(Weather.calm, Weather.breezy, Weather.gale)
  turns = List.filled_by(100, i => turns_to_be_sure(Roof { weather, number: i + 1 }))
  expect turns.all(count => count < 40)

  // One more turn takes the aerial to where it's bolted.
  expect turns.count(count => count + 1 <= weather.airtime) >= 90
}
