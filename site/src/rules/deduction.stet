// The pencil work that the page does for the player. It reads the path and the log, which the
// player can see too, and isn't given the transmitters or the true delays.
import ./compass { Heading, gap, notches }
import ./family { Relative }
import ./game { Game }
import ./neighborhood { Delay }
import ./reception { Shout, Transmitter }
import ./sight { Sight }

// What would be shouted about a move, if the transmitter were at this bearing.
pub fn expected_shout(bearing: Heading, from: Heading, to: Heading) -> Shout {
  closer_by = gap(from, bearing) - gap(to, bearing)
  if closer_by > 0 { :better } else if closer_by < 0 { :worse } else { :same }
}

pub fn explains_every_shout(
  seen: Sight,
  relative: Relative,
  delay: Delay,
  bearing: Heading,
) -> Bool {
  claim result == would_be_heard(seen, relative, delay, bearing)

  first_step = seen.path.size - seen.log.size - delay
  if first_step < 1 { return false }
  for turn, shouts in seen.log {
    step = first_step + turn
    expected = expected_shout(bearing, seen.path[step - 1], seen.path[step])
    if shouts.get(relative) != expected { return false }
  }

  true
}

// Says whether a relative with this transmitter and delay would have shouted just what's in the
// log.
spec fn would_be_heard(seen: Sight, relative: Relative, delay: Delay, bearing: Heading) -> Bool {
  supposed = Transmitter { bearing, reach: seen.reaches.get(relative) }
  drift_size = seen.path.size - seen.log.size
  delay < drift_size and every turn in 0..seen.log.size {
    step = drift_size + turn - delay
    seen.log[turn].get(relative) == supposed.compare(seen.path[step - 1], seen.path[step])
  }
}

// Lists where a relative's transmitter could be, supposing that they're `delay` turns behind.
pub fn possible_bearings(seen: Sight, relative: Relative, delay: Delay) -> List<Heading> {
  claim every bearing: Heading {
    result.has(bearing) == explains_every_shout(seen, relative, delay, bearing)
  }

  var found = List<Heading>()
  for bearing in 0..notches {
    if explains_every_shout(seen, relative, delay, bearing) { found.push(bearing) }
  }

  found
}

// A player who has the delay right is never steered away from the real transmitter.
pub proof fn right_delay_never_misleads(game: Game, relative: Relative) {
  spec viewer = game.viewer(relative)
  claim possible_bearings(Sight(game), relative, viewer.delay).has(viewer.transmitter.bearing)
}
