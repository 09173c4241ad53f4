// What the shouts prove, without the player's guesses.
import ./compass { Heading, all_headings, gap, notches }
import ./deduction { explains_every_shout }
import ./family { Relative, Trio }
import ./game { Game }
import ./generator { Roof }
import ./neighborhood { Delay, max_delay, suits_everyone }
import ./progress { Progress }
import ./sight { Sight, look }

pub data Fit { delay: Delay, bearing: Heading }

pub Fit is Ordered

pub const most_fits = max_delay * notches

// Says whether a delay and a bearing would have given all of a relative's shouts. A delay that the
// weather doesn't allow explains nothing, since it goes back past the wind's first move.
pub fn is_fit(seen: Sight, relative: Relative, fit: Fit) -> Bool {
  explains_every_shout(seen, relative, fit.delay, fit.bearing)
}

pub fn fits_for(seen: Sight, relative: Relative) -> List<Fit> {
  claim every fit: Fit { result.has(fit) == is_fit(seen, relative, fit) }
  claim result.size <= most_fits

  candidates().filter(fit => is_fit(seen, relative, fit))
}

pub fn candidates() -> List<Fit> {
  claim every fit: Fit { result.has(fit) } by {
    prove result[(fit.delay - 1) * notches + fit.bearing] == fit
  }

  List.filled_by(most_fits, i => Fit { delay: 1 + i / notches, bearing: i % notches })
}

pub fn everyones_fits(seen: Sight) -> Trio<List<Fit>> {
  claim every who: Relative { identical(result.get(who), fits_for(seen, who)) }

  Trio { gran: fits_for(seen, :gran), dad: fits_for(seen, :dad), pip: fits_for(seen, :pip) }
}

pub proof fn fits_keep_to_the_weather(saved: Progress, roof: Roof, relative: Relative, fit: Fit) {
  require fits_for(look(saved, roof), relative).has(fit)
  claim fit.delay <= roof.weather.longest_delay
}

pub spec fn true_fit(game: Game, relative: Relative) -> Fit {
  claim is_fit(Sight(game), relative, result)

  viewer = game.viewer(relative)
  Fit { delay: viewer.delay, bearing: viewer.transmitter.bearing }
}

pub spec fn is_safe(seen: Sight, heading: Heading) -> Bool {
  every who: Relative {
    every fit: Fit {
      if is_fit(seen, who, fit) { gap(heading, fit.bearing) <= seen.reaches.get(who) }
    }
  }
}

pub fn safe_headings(seen: Sight) -> List<Heading> {
  claim every heading: Heading { result.has(heading) == is_safe(seen, heading) }
  claim result.is_empty() == not has_safe_heading(seen) by {
    prove result.is_empty() or result.has(result[0])
  }

  found = everyones_fits(seen)
  all_headings.filter(heading => reaches_all(seen, found, heading))
}

fn reaches_all(seen: Sight, found: Trio<List<Fit>>, heading: Heading) -> Bool {
  proved require identical(found, everyones_fits(seen))
  claim result == is_safe(seen, heading)

  for who in Relative.all {
    if found.get(who).any(fit => gap(heading, fit.bearing) > seen.reaches.get(who)) { return false }
  }

  true
}

pub proof fn safe_heading_wins(game: Game, heading: Heading) {
  require is_safe(Sight(game), heading)
  claim suits_everyone(game.neighborhood.viewers, heading)

  prove every who: Relative {
    gap(heading, true_fit(game, who).bearing) <= Sight(game).reaches.get(who)
  }
}

// Says whether one sight is of the same game as another, after as many turns or more.
pub spec fn goes_on_from(later: Sight, earlier: Sight) -> Bool {
  later.drift_size() == earlier.drift_size()
    and later.reaches == earlier.reaches
    and later.log.size >= earlier.log.size
    and later.path[..earlier.path.size] == earlier.path
    and later.log[..earlier.log.size] == earlier.log
}

pub proof fn no_fit_comes_back(earlier: Sight, later: Sight, relative: Relative, fit: Fit) {
  require goes_on_from(later, earlier)
  claim if is_fit(later, relative, fit) { is_fit(earlier, relative, fit) }
}

pub proof fn safe_stays_safe(earlier: Sight, later: Sight) {
  require goes_on_from(later, earlier)
  claim every heading: Heading {
    if is_safe(earlier, heading) { is_safe(later, heading) }
  }
}

pub spec fn has_safe_heading(seen: Sight) -> Bool {
  any heading: Heading { is_safe(seen, heading) }
}

// Gives the first turn after which any heading was safe.
pub fn first_safe_turn(seen: Sight) -> Int? {
  claim every turn in 0..=seen.log.size {
    has_safe_heading(seen.as_of(turn)) == (result is some(first) and first <= turn)
  }

  claim if result is some(first) { 0 <= first <= seen.log.size }

  prove every later in 0..=seen.log.size {
    every earlier in 0..=later {
      if has_safe_heading(seen.as_of(earlier)) { has_safe_heading(seen.as_of(later)) }
    }
  } by {
    safe_stays_safe(seen.as_of(earlier), seen.as_of(later))
  }

  // A safe heading stays safe, so the turns can be halved.
  var earliest = 0, latest = seen.log.size + 1
  while earliest < latest {
    invariant 0 <= earliest <= latest <= seen.log.size + 1
    invariant earliest == 0 or not has_safe_heading(seen.as_of(earliest - 1))
    invariant latest > seen.log.size or has_safe_heading(seen.as_of(latest))

    middle = (earliest + latest) / 2
    if safe_headings(seen.as_of(middle)).is_empty() {
      earliest = middle + 1
    } else {
      latest = middle
    }
  }

  if latest <= seen.log.size { latest } else { none }
}

pub fn was_lucky(game: Game) -> Bool {
  spec is_won = suits_everyone(game.neighborhood.viewers, game.heading())
  claim result == (is_won and not is_safe(Sight(game), game.heading()))

  suits_everyone(game.neighborhood.viewers, game.heading())
    and not safe_headings(Sight(game)).has(game.heading())
}
