// The pencil work that the page does for the player. It reads the path and the log, which the
// player can see too, and never looks at the transmitters or the true delays.
import ./compass { Heading, gap, notches }
import ./family { Relative }
import ./game { Game }
import ./neighborhood { Delay }
import ./reception { Shout }

// What would be shouted about a move, if the transmitter were at this bearing.
pub fn expected_shout(bearing: Heading, from: Heading, to: Heading) -> Shout {
  closer_by = gap(from, bearing) - gap(to, bearing)
  if closer_by > 0 { :better } else if closer_by < 0 { :worse } else { :same }
}

fn explains_every_shout(game: Game, relative: Relative, delay: Delay, bearing: Heading) -> Bool {
  first_step = game.path.size - game.log.size - delay
  if first_step < 1 { return false }
  for turn, shouts in game.log {
    step = first_step + turn
    expected = expected_shout(bearing, game.path[step - 1], game.path[step])
    if shouts.get(relative) != expected { return false }
  }

  true
}

// Lists where a relative's transmitter could be, supposing that they're `delay` turns behind.
pub fn possible_bearings(game: Game, relative: Relative, delay: Delay) -> List<Heading> {
  claim every bearing: Heading {
    result.has(bearing) == explains_every_shout(game, relative, delay, bearing)
  }

  // A player who has the delay right is never steered away from the real transmitter.
  spec viewer = game.viewer(relative)
  claim if delay == viewer.delay { result.has(viewer.transmitter.bearing) }

  var found = List<Heading>()
  for bearing in 0..notches {
    if explains_every_shout(game, relative, delay, bearing) { found.push(bearing) }
  }

  found
}
