import ./neighborhood
import ./reception { Transmitter }

fn viewer(bearing: Heading, delay: neighborhood.Delay) -> Viewer {
  Viewer { transmitter: Transmitter { bearing, reach: 4 }, delay }
}

// Everyone has a picture from 6 to 8. The wind moved the aerial twice, with a lull in between.
pub fn sample_game(turns: [Heading]) -> Game {
  viewers = Trio { gran: viewer(4, 1), dad: viewer(7, 2), pip: viewer(10, 3) }
  var game = Game(Neighborhood.checked(viewers, [17, 19, 19, 21]) else panic("it can be won"))
  for heading in turns { game.turn_to(heading) }

  game
}

fn heard(game: Game, relative: Relative) -> Text {
  game.log.map(shouts => shouts.get(relative).name).join(" ")
}

test "each relative reports the wind's moves and then the player's, at their own delay" {
  game = sample_game([2, 2, 12, 8, 8])
  expect heard(game, :gran) == "better better same worse better"
  expect heard(game, :dad) == "same better better same same"
  expect heard(game, :pip) == "worse same worse better same"
}

test "a bolted aerial can't be turned" {
  var game = sample_game([7])
  game.bolt()
  game.turn_to(0)
  expect game.heading() == 7 and game.log.size == 1
}
