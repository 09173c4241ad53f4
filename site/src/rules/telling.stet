// Which heading would best tell the fits apart.
import ./compass { Heading, gap, nearest, notches, wins_tie }
import ./deduction { expected_shout }
import ./family { Relative, Trio }
import ./fits { Fit, everyones_fits, fits_for, goes_on_from, is_fit, most_fits }
import ./neighborhood { max_delay }
import ./reception { Shout }
import ./sight { Sight }

pub fn most_telling(seen: Sight) -> Heading {
  claim every other: Heading {
    least = doubt(seen.path, everyones_fits(seen), result)
    theirs = doubt(seen.path, everyones_fits(seen), other)
    least < theirs or (least == theirs and wins_tie(seen.heading(), result, other))
  }

  found = everyones_fits(seen)
  lowest(List.filled_by(notches, to => doubt(seen.path, found, to)), seen.heading())
}

fn lowest(totals: [Int], here: Heading) -> Heading {
  require totals.size == notches
  claim every other: Heading {
    totals[result] < totals[other]
      or (totals[result] == totals[other] and wins_tie(here, result, other))
  }

  var best = here
  for to in 0..notches {
    if totals[to] < totals[best]
        or (totals[to] == totals[best] and nearest([best, to], here) == to) {
      best = to
    }
  }

  best
}

// Counts the pairs of a relative's fits that would shout alike from now on, for all three, if the
// aerial went to this heading and held there for good.
pub fn doubt(path: [Heading], found: Trio<List<Fit>>, to: Heading) -> Int {
  require every who in Relative.all { found.get(who).size <= most_fits }
  claim result >= 0

  alike_pairs(path, found.gran, to)
    + alike_pairs(path, found.dad, to)
    + alike_pairs(path, found.pip, to)
}

fn alike_pairs(path: [Heading], found: [Fit], to: Heading) -> Int {
  require found.size <= most_fits
  claim 0 <= result <= most_fits * found.size

  found.sum(one => partners(path, found, one, to))
}

// Each pair is counted once, under the lesser of its fits.
fn partners(path: [Heading], found: [Fit], one: Fit, to: Heading) -> Int {
  found.count(other => one < other and shout_alike(path, one, other, to))
}

// Once the move has reached the slowest of them, every fit says "Same".
fn shout_alike(path: [Heading], one: Fit, other: Fit, to: Heading) -> Bool {
  claim result == every holds in 0..=max_delay {
    future_shout(path, one, to, holds) == future_shout(path, other, to, holds)
  }

  for holds in 0..=max_delay {
    if future_shout(path, one, to, holds) != future_shout(path, other, to, holds) { return false }
  }

  true
}

// What a fit would shout after one more move, and this many holds.
fn future_shout(path: [Heading], fit: Fit, to: Heading, holds: Int) -> Shout {
  step = path.size + holds - fit.delay
  expected_shout(fit.bearing, path.get(step - 1) else to, path.get(step) else to)
}

// The rest shows that turning to the most telling heading gets somewhere.

pub spec fn is_next(seen: Sight, to: Heading, next: Sight) -> Bool {
  goes_on_from(next, seen) and next.path == seen.path + [to]
}

// A turn leaves no more doubt than was expected of it.
pub proof fn turning_keeps_its_promise(seen: Sight, to: Heading, next: Sight) {
  require is_next(seen, to, next)
  claim doubt(next.path, everyones_fits(next), to) <= doubt(seen.path, everyones_fits(seen), to)

  // The same holds of each relative's own pairs.
  no_more_pairs(seen, to, next, :gran)
  no_more_pairs(seen, to, next, :dad)
  no_more_pairs(seen, to, next, :pip)
}

proof fn no_more_pairs(seen: Sight, to: Heading, next: Sight, who: Relative) {
  require is_next(seen, to, next)
  claim alike_pairs(next.path, fits_for(next, who), to)
    <= alike_pairs(seen.path, fits_for(seen, who), to)

  // A turn only removes fits, and those that are still alike were expected to be.
  prove every fit: Fit {
    if is_fit(next, who, fit) { is_fit(seen, who, fit) }
  } by {
    fits.no_fit_comes_back(seen, next, who, fit)
  }

  prove every one: Fit {
    every other: Fit {
      if is_fit(next, who, one)
          and is_fit(next, who, other)
          and shout_alike(next.path, one, other, to) {
        shout_alike(seen.path, one, other, to)
      }
    }
  } by {
    were_alike(seen, to, next, who, one, other)
  }

  spec now = fits_for(next, who)
  spec before = fits_for(seen, who)

  smaller_sum(
    fits.candidates(),
    fit => is_fit(next, who, fit),
    fit => is_fit(seen, who, fit),
    one => partners(next.path, now, one, to),
    one => partners(seen.path, before, one, to),
  )
}

// Two fits that are both left have just shouted alike, since both gave the shout that was heard.
proof fn were_alike(seen: Sight, to: Heading, next: Sight, who: Relative, one: Fit, other: Fit) {
  require is_next(seen, to, next)
  claim if is_fit(next, who, one)
      and is_fit(next, who, other)
      and shout_alike(next.path, one, other, to) {
    shout_alike(seen.path, one, other, to)
  }

  shouts_move_up(seen, to, next, who, one)
  shouts_move_up(seen, to, next, who, other)
}

proof fn shouts_move_up(seen: Sight, to: Heading, next: Sight, who: Relative, fit: Fit) {
  require is_next(seen, to, next)
  claim if is_fit(next, who, fit) {
    future_shout(seen.path, fit, to, 0) == next.log[seen.log.size].get(who)
  }

  claim every holds in 1..=max_delay {
    future_shout(seen.path, fit, to, holds) == future_shout(next.path, fit, to, holds - 1)
  }
}

proof fn smaller_sum(
  all: [Fit],
  p: fn(Fit) -> Bool,
  q: fn(Fit) -> Bool,
  f: fn(Fit) -> Int,
  g: fn(Fit) -> Int,
) {
  require every fit: Fit {
    g(fit) >= 0 and if p(fit) { q(fit) and f(fit) <= g(fit) }
  }

  claim all.filter(p).sum(f) <= all.filter(q).sum(g)
}

pub spec fn has_held(seen: Sight, holds: Int) -> Bool {
  every step in 0..seen.path.size {
    if step >= seen.path.size - 1 - holds { seen.path[step] == seen.heading() }
  }
}

// Once every move has reached everyone, holding tells nothing, and some turn tells two bearings
// apart.
pub proof fn holding_ends(seen: Sight, who: Relative, one: Fit, other: Fit) {
  require has_held(seen, max_delay)
  require is_fit(seen, who, one) and is_fit(seen, who, other) and one.bearing != other.bearing
  claim most_telling(seen) != seen.heading()

  spec here = seen.heading()
  spec to = splitting_turn(here, one.bearing, other.bearing)
  spec first = if one < other { one } else { other }
  spec second = if one < other { other } else { one }
  holding_is_worst(seen, fits_for(seen, :gran), to, first, second)
  holding_is_worst(seen, fits_for(seen, :dad), to, first, second)
  holding_is_worst(seen, fits_for(seen, :pip), to, first, second)
  prove doubt(seen.path, everyones_fits(seen), to) < doubt(seen.path, everyones_fits(seen), here)
}

// Hopping evenly over one bearing is "Same" only for it and its opposite.
spec fn splitting_turn(here: Heading, one: Heading, other: Heading) -> Heading {
  claim if one != other {
    expected_shout(one, here, result) != expected_shout(other, here, result)
  }

  if expected_shout(one, here, one) != expected_shout(other, here, one) { return one }
  if expected_shout(one, here, other) != expected_shout(other, here, other) { return other }
  nearer = if gap(here, one) < gap(here, other) { one } else { other }
  (2 * nearer - here + notches) % notches
}

proof fn holding_is_worst(seen: Sight, found: [Fit], to: Heading, one: Fit, other: Fit) {
  require has_held(seen, max_delay) and every fit in found { fit.delay < seen.path.size }
  require one < other and not shout_alike(seen.path, one, other, to) and found.size <= most_fits

  spec here = seen.heading()
  claim alike_pairs(seen.path, found, to) <= alike_pairs(seen.path, found, here)
  claim if found.has(one) and found.has(other) {
    alike_pairs(seen.path, found, to) < alike_pairs(seen.path, found, here)
  }

  prove if found.has(one) and found.has(other) {
    partners(seen.path, found, one, to) < partners(seen.path, found, one, here)
  }

  sum_falls(
    found,
    a => partners(seen.path, found, a, to),
    a => partners(seen.path, found, a, here),
    one,
  )
}

proof fn sum_falls(found: [Fit], now: fn(Fit) -> Int, before: fn(Fit) -> Int, lower: Fit) {
  require every fit in found { now(fit) <= before(fit) }
  claim found.sum(now) <= found.sum(before)
  claim if found.has(lower) and now(lower) < before(lower) { found.sum(now) < found.sum(before) }
}
