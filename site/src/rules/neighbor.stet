// The neighbor's hints. He's given only a Sight, so he knows no more than the player does.
import ./compass { Heading, all_headings, nearest, wins_tie }
import ./family { Relative, Trio }
import ./fits { Fit, fits_for, has_safe_heading, is_fit, is_safe, safe_headings }
import ./game { Game }
import ./generator { Roof }
import ./neighborhood { Delay, max_delay, suits_everyone }
import ./progress { Progress }
import ./sight { Sight, look }
import ./telling { most_telling }

pub type Advice = bolt_here | turn_to_safety | try_turning | hold

// The delays and the bearings that are in any of a relative's fits.
pub data Finding { delays: List<Delay>, bearings: List<Heading> }

pub data Hint { findings: Trio<Finding>, advice: Advice, heading: Heading }

const all_delays: List<Delay> = List.filled_by(max_delay, i => i + 1)

// This is the only way to a hint, so there's none that the roof's game hasn't counted.
pub fn hint_on(saved: Progress, roof: Roof) -> Hint? {
  claim (result is not none) == saved.has_hint()
  claim if result is some(given) {
    identical(given, hint(look(saved, roof)))
      and saved.hint_count() >= 1
      and not look(saved, roof).is_bolted()
  }

  if saved.has_hint() { hint(look(saved, roof)) } else { none }
}

fn hint(seen: Sight) -> Hint {
  claim (result.advice, result.heading) == advise(seen)
  claim every who: Relative { result.findings.get(who) == finding(seen, who) }

  (advice, heading) = advise(seen)
  findings = Trio { gran: finding(seen, :gran), dad: finding(seen, :dad), pip: finding(seen, :pip) }
  Hint { findings, advice, heading }
}

fn finding(seen: Sight, relative: Relative) -> Finding {
  claim every delay: Delay {
    result.delays.has(delay) == any fit: Fit { is_fit(seen, relative, fit) and fit.delay == delay }
  }

  claim every bearing: Heading {
    result.bearings.has(bearing)
      == any fit: Fit { is_fit(seen, relative, fit) and fit.bearing == bearing }
  }

  // No bearing is counted twice.
  claim every i in 1..result.bearings.size { result.bearings[i - 1] < result.bearings[i] }

  found = fits_for(seen, relative)
  Finding {
    delays: all_delays.filter(delay => found.any(fit => fit.delay == delay)),
    bearings: all_headings.filter(bearing => found.any(fit => fit.bearing == bearing)),
  }
}

fn advise(seen: Sight) -> (Advice, Heading) {
  claim (result.0 == :bolt_here) == is_safe(seen, seen.heading())
  claim (result.0 is :bolt_here | :turn_to_safety) == has_safe_heading(seen)
  claim (result.0 is :bolt_here | :hold) == (result.1 == seen.heading())
  claim if has_safe_heading(seen) {
    is_safe(seen, result.1)
  } else {
    result.1 == most_telling(seen)
  }

  claim every other: Heading {
    if is_safe(seen, other) { wins_tie(seen.heading(), result.1, other) }
  }

  here = seen.heading()
  if nearest(safe_headings(seen), here) is some(safe) {
    return (if safe == here { :bolt_here } else { :turn_to_safety }, safe)
  }

  best = most_telling(seen)
  (if best == here { :hold } else { :try_turning }, best)
}

pub proof fn never_misleads(game: Game) {
  spec given = hint(Sight(game))
  claim if given.advice is :bolt_here | :turn_to_safety {
    suits_everyone(game.neighborhood.viewers, given.heading)
  } by {
    fits.safe_heading_wins(game, given.heading)
  }
}

pub proof fn gives_nothing_away(one: Game, other: Game) {
  require not one.is_bolted and not other.is_bolted
  require one.path == other.path and one.log == other.log
  require every who: Relative {
    one.viewer(who).transmitter.reach == other.viewer(who).transmitter.reach
  }

  claim hint(Sight(one)) == hint(Sight(other))
}

// Takes every turn that he advises, and gives his last word. The page never calls this, which is
// here for its claims.
pub fn follow_him(edit game: Game) -> Advice {
  require not game.is_bolted
  claim terminates
  claim never panics
  claim result == :bolt_here

  var holds = 0
  while advise(Sight(game)).0 is :try_turning | :hold {
    // Each turn lessens the doubt that holding would leave, and he never holds for long.
    decreases (lasting_doubt(Sight(game)), max_delay - holds)
    invariant not game.is_bolted
      and 0 <= holds <= max_delay
      and telling.has_held(Sight(game), holds)

    seen = Sight(game)
    to = advise(seen).1
    proof holds_only_while_waiting(game)
    game.turn_to(to)
    proof makes_progress(seen, Sight(game), holds)
    holds = if to == seen.heading() { holds + 1 } else { 0 }
  }

  before = Sight(game)
  if advise(before) is (:turn_to_safety, safe) { game.turn_to(safe) }
  proof fits.safe_stays_safe(before, Sight(game))
  advise(Sight(game)).0
}

spec fn lasting_doubt(seen: Sight) -> Int {
  telling.doubt(seen.path, fits.everyones_fits(seen), seen.heading())
}

proof fn makes_progress(seen: Sight, next: Sight, holds: Int) {
  spec to = most_telling(seen)

  require telling.is_next(seen, to, next) and telling.has_held(seen, holds)

  claim if to == seen.heading() {
    lasting_doubt(next) <= lasting_doubt(seen) and telling.has_held(next, holds + 1)
  } else {
    lasting_doubt(next) < lasting_doubt(seen)
  }

  telling.turning_keeps_its_promise(seen, to, next)
}

// If every fit had the true bearing, a winning heading would be safe.
proof fn holds_only_while_waiting(game: Game) {
  spec seen = Sight(game)
  claim if telling.has_held(seen, max_delay) and most_telling(seen) == seen.heading() {
    has_safe_heading(seen)
  } by {
    prove every who: Relative {
      every fit: Fit {
        if is_fit(seen, who, fit) { fit.bearing == fits.true_fit(game, who).bearing }
      }
    } by {
      if fit.bearing != fits.true_fit(game, who).bearing {
        telling.holding_ends(seen, who, fit, fits.true_fit(game, who))
      }
    }
  }
}
