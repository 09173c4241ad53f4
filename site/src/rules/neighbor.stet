// The neighbor's hints. He's given only a Sight, so he knows no more than the player does.
import ./compass { Heading, all_headings, gap, nearest }
import ./deduction { expected_shout }
import ./family { Relative, Trio }
import ./fits { Fit, fits_for, safe_headings }
import ./generator { Roof }
import ./neighborhood { Delay, max_delay }
import ./progress { Diary }
import ./reception { Shout }
import ./sight { Sight, look }

pub type Advice = bolt_here | turn_to_safety | try_turning | hold

// The delays and the bearings that are in any of a relative's fits.
pub data Finding { delays: List<Delay>, bearings: List<Heading> }

pub data Hint { findings: Trio<Finding>, advice: Advice, heading: Heading }

const all_delays: List<Delay> = List.filled_by(max_delay, i => i + 1)

// This is the only way to a hint, so there's none that the roof's game hasn't counted.
pub fn hint_on(diary: Diary, roof: Roof) -> Hint? {
  spec saved = diary.progress(roof)
  claim (result is not none) == saved.has_hint()
  claim if result is some(given) {
    identical(given, hint(look(diary, roof)))
      and saved.hint_count() >= 1
      and not look(diary, roof).is_bolted()
  }

  if diary.progress(roof).has_hint() { hint(look(diary, roof)) } else { none }
}

fn hint(seen: Sight) -> Hint {
  (advice, heading) = advise(seen)
  findings = Trio { gran: finding(seen, :gran), dad: finding(seen, :dad), pip: finding(seen, :pip) }
  Hint { findings, advice, heading }
}

fn finding(seen: Sight, relative: Relative) -> Finding {
  found = fits_for(seen, relative)
  Finding {
    delays: all_delays.filter(delay => found.any(fit => fit.delay == delay)),
    bearings: all_headings.filter(bearing => found.any(fit => fit.bearing == bearing)),
  }
}

fn advise(seen: Sight) -> (Advice, Heading) {
  here = seen.heading()
  if nearest(safe_headings(seen), here) is some(safe) {
    return (if safe == here { :bolt_here } else { :turn_to_safety }, safe)
  }

  telling = most_telling(seen)
  (if telling == here { :hold } else { :try_turning }, telling)
}

fn most_telling(seen: Sight) -> Heading {
  found = Trio { gran: fits_for(seen, :gran), dad: fits_for(seen, :dad), pip: fits_for(seen, :pip) }
  totals = all_headings.map(to => doubt(seen.path, found, to))
  lowest = totals.min()
  nearest(all_headings.filter(to => totals[to] == lowest), seen.heading())
    else panic("some heading has the lowest total")
}

// Counts the pairs of a relative's fits that would shout alike from now on, for all three, if the
// aerial went to this heading and held there for good.
fn doubt(path: [Heading], found: Trio<List<Fit>>, to: Heading) -> Int {
  alike_pairs(path, found.gran, to)
    + alike_pairs(path, found.dad, to)
    + alike_pairs(path, found.pip, to)
}

fn alike_pairs(path: [Heading], found: [Fit], to: Heading) -> Int {
  found.sum(one => found.count(other => one < other and shout_alike(path, one, other, to)))
}

// Once the move has reached the slowest of them, every fit says "Same".
fn shout_alike(path: [Heading], one: Fit, other: Fit, to: Heading) -> Bool {
  for holds in 0..=max_delay {
    if future_shout(path, one, to, holds) != future_shout(path, other, to, holds) { return false }
  }

  true
}

// What a fit would shout after one more move, and this many holds.
fn future_shout(path: [Heading], fit: Fit, to: Heading, holds: Int) -> Shout {
  step = path.size + holds - fit.delay
  expected_shout(fit.bearing, path.get(step - 1) else to, path.get(step) else to)
}
