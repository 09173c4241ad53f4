// The neighbor's hints. He's given only a Sight, so he knows no more than the player does.
import ./compass { Heading, all_headings, nearest, notches, wins_tie }
import ./deduction { expected_shout }
import ./family { Relative, Trio }
import ./fits { Fit, everyones_fits, fits_for, has_safe_heading, is_fit, is_safe, safe_headings }
import ./game { Game }
import ./generator { Roof }
import ./neighborhood { Delay, max_delay, suits_everyone }
import ./progress { Diary }
import ./reception { Shout }
import ./sight { Sight, look }

pub type Advice = bolt_here | turn_to_safety | try_turning | hold

// The delays and the bearings that are in any of a relative's fits.
pub data Finding { delays: List<Delay>, bearings: List<Heading> }

pub data Hint { findings: Trio<Finding>, advice: Advice, heading: Heading }

const all_delays: List<Delay> = List.filled_by(max_delay, i => i + 1)

// This is the only way to a hint, so there's none that the roof's game hasn't counted.
pub fn hint_on(diary: Diary, roof: Roof) -> Hint? {
  spec saved = diary.progress(roof)
  claim (result is not none) == saved.has_hint()
  claim if result is some(given) {
    identical(given, hint(look(diary, roof)))
      and saved.hint_count() >= 1
      and not look(diary, roof).is_bolted()
  }

  if diary.progress(roof).has_hint() { hint(look(diary, roof)) } else { none }
}

fn hint(seen: Sight) -> Hint {
  claim (result.advice, result.heading) == advise(seen)
  claim every who: Relative { result.findings.get(who) == finding(seen, who) }

  (advice, heading) = advise(seen)
  findings = Trio { gran: finding(seen, :gran), dad: finding(seen, :dad), pip: finding(seen, :pip) }
  Hint { findings, advice, heading }
}

fn finding(seen: Sight, relative: Relative) -> Finding {
  claim every delay: Delay {
    result.delays.has(delay) == any fit: Fit { is_fit(seen, relative, fit) and fit.delay == delay }
  }

  claim every bearing: Heading {
    result.bearings.has(bearing)
      == any fit: Fit { is_fit(seen, relative, fit) and fit.bearing == bearing }
  }

  // No bearing is counted twice.
  claim every i in 1..result.bearings.size { result.bearings[i - 1] < result.bearings[i] }

  found = fits_for(seen, relative)
  Finding {
    delays: all_delays.filter(delay => found.any(fit => fit.delay == delay)),
    bearings: all_headings.filter(bearing => found.any(fit => fit.bearing == bearing)),
  }
}

fn advise(seen: Sight) -> (Advice, Heading) {
  claim (result.0 == :bolt_here) == is_safe(seen, seen.heading())
  claim (result.0 is :bolt_here | :turn_to_safety) == has_safe_heading(seen)
  claim (result.0 is :bolt_here | :hold) == (result.1 == seen.heading())
  claim if has_safe_heading(seen) {
    is_safe(seen, result.1)
  } else {
    result.1 == most_telling(seen)
  }

  claim every other: Heading {
    if is_safe(seen, other) { wins_tie(seen.heading(), result.1, other) }
  }

  here = seen.heading()
  if nearest(safe_headings(seen), here) is some(safe) {
    return (if safe == here { :bolt_here } else { :turn_to_safety }, safe)
  }

  telling = most_telling(seen)
  (if telling == here { :hold } else { :try_turning }, telling)
}

fn most_telling(seen: Sight) -> Heading {
  claim every other: Heading {
    least = doubt(seen.path, everyones_fits(seen), result)
    theirs = doubt(seen.path, everyones_fits(seen), other)
    least < theirs or (least == theirs and wins_tie(seen.heading(), result, other))
  }

  found = everyones_fits(seen)
  lowest(List.filled_by(notches, to => doubt(seen.path, found, to)), seen.heading())
}

fn lowest(totals: [Int], here: Heading) -> Heading {
  require totals.size == notches
  claim every other: Heading {
    totals[result] < totals[other]
      or (totals[result] == totals[other] and wins_tie(here, result, other))
  }

  var best = here
  for to in 0..notches {
    if totals[to] < totals[best]
        or (totals[to] == totals[best] and nearest([best, to], here) == to) {
      best = to
    }
  }

  best
}

// Counts the pairs of a relative's fits that would shout alike from now on, for all three, if the
// aerial went to this heading and held there for good.
fn doubt(path: [Heading], found: Trio<List<Fit>>, to: Heading) -> Int {
  alike_pairs(path, found.gran, to)
    + alike_pairs(path, found.dad, to)
    + alike_pairs(path, found.pip, to)
}

fn alike_pairs(path: [Heading], found: [Fit], to: Heading) -> Int {
  found.sum(one => found.count(other => one < other and shout_alike(path, one, other, to)))
}

// Once the move has reached the slowest of them, every fit says "Same".
fn shout_alike(path: [Heading], one: Fit, other: Fit, to: Heading) -> Bool {
  for holds in 0..=max_delay {
    if future_shout(path, one, to, holds) != future_shout(path, other, to, holds) { return false }
  }

  true
}

// What a fit would shout after one more move, and this many holds.
fn future_shout(path: [Heading], fit: Fit, to: Heading, holds: Int) -> Shout {
  step = path.size + holds - fit.delay
  expected_shout(fit.bearing, path.get(step - 1) else to, path.get(step) else to)
}

pub proof fn never_misleads(game: Game) {
  spec given = hint(Sight(game))
  claim if given.advice is :bolt_here | :turn_to_safety {
    suits_everyone(game.neighborhood.viewers, given.heading)
  } by {
    fits.safe_heading_wins(game, given.heading)
  }
}

pub proof fn gives_nothing_away(one: Game, other: Game) {
  require not one.is_bolted and not other.is_bolted
  require one.path == other.path and one.log == other.log
  require every who: Relative {
    one.viewer(who).transmitter.reach == other.viewer(who).transmitter.reach
  }

  claim hint(Sight(one)) == hint(Sight(other))

  sight.keeps_the_secret(one, other)
}
