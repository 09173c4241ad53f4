// What the shouts prove, without the player's guesses.
import ./compass { Heading, all_headings, gap, notches }
import ./deduction { explains_every_shout }
import ./family { Relative }
import ./game { Game }
import ./neighborhood { Delay, max_delay, suits_everyone }
import ./sight { Sight }

pub data Fit { delay: Delay, bearing: Heading }

pub Fit is Ordered

// Lists the delays and bearings that would have given all of a relative's shouts. A delay that the
// weather doesn't allow explains nothing, since it goes back past the wind's first move.
pub fn fits_for(seen: Sight, relative: Relative) -> List<Fit> {
  claim every fit: Fit {
    result.has(fit) == explains_every_shout(seen, relative, fit.delay, fit.bearing)
  }

  candidates().filter(fit => explains_every_shout(seen, relative, fit.delay, fit.bearing))
}

fn candidates() -> List<Fit> {
  List.filled_by(max_delay * notches, i => Fit { delay: 1 + i / notches, bearing: i % notches })
}

pub spec fn is_safe(seen: Sight, heading: Heading) -> Bool {
  every who: Relative {
    every fit: Fit {
      if explains_every_shout(seen, who, fit.delay, fit.bearing) {
        gap(heading, fit.bearing) <= seen.reaches.get(who)
      }
    }
  }
}

pub fn safe_headings(seen: Sight) -> List<Heading> {
  claim every heading: Heading { result.has(heading) == is_safe(seen, heading) }

  var safe = all_headings
  for who in Relative.all {
    fits = fits_for(seen, who)
    safe.retain(heading => fits.all(fit => gap(heading, fit.bearing) <= seen.reaches.get(who)))
  }

  safe
}

pub proof fn safe_heading_wins(game: Game, heading: Heading) {
  require is_safe(Sight(game), heading)
  claim suits_everyone(game.neighborhood.viewers, heading)
}

// Gives the first turn after which any heading was safe.
pub fn first_safe_turn(seen: Sight) -> Int? {
  if safe_headings(seen).is_empty() { return none }

  // A safe heading stays safe, so the turns can be halved.
  var earliest = 0, latest = seen.log.size
  while earliest < latest {
    middle = (earliest + latest) / 2
    if safe_headings(seen.as_of(middle)).is_empty() {
      earliest = middle + 1
    } else {
      latest = middle
    }
  }

  latest
}

pub fn was_lucky(game: Game) -> Bool {
  spec is_won = suits_everyone(game.neighborhood.viewers, game.heading())
  claim result == (is_won and not is_safe(Sight(game), game.heading()))

  suits_everyone(game.neighborhood.viewers, game.heading())
    and not safe_headings(Sight(game)).has(game.heading())
}
