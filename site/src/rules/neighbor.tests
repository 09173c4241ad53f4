import random
import ./compass { gap }
import ./fits { breezy_one, played }
import ./generator { Roof, Weather }
import ./reception { Shout, Transmitter }

// Does as he says until he says to bolt it, and lists his advice.
fn follow(edit game: Game) -> List<Text> {
  var said = List<Text>()
  while said.size < 30 {
    (advice, heading) = advise(Sight(game))
    said.push("{advice.name} {compass.degrees(heading)}")
    if advice == :bolt_here { return said }
    game.turn_to(heading)
  }

  panic("he's going round in circles")
}

test "in a gale he holds, until the last move has reached everyone" {
  var game = played(Roof { weather: :gale, number: 6 }, [])
  expect follow(edit game) == [
    "try_turning 135", "try_turning 165", "try_turning 285", "try_turning 45", "hold 45", "hold 45",
    "hold 45", "turn_to_safety 75", "bolt_here 75",
  ]
}

test "a bearing that fits at two delays is counted once" {
  Hint { findings, advice, heading } = hint(Sight(played(breezy_one, [12, 12, 6, 18])))
  expect findings.gran.delays == [1, 4] and findings.gran.bearings.size == 7
  expect findings.dad == Finding { delays: [2], bearings: [9] }
  expect findings.pip.delays == [3, 4] and findings.pip.bearings.size == 8
  expect advice == :try_turning and heading == 10
}

test "following him from any position ends with three pictures" (roof: Roof, turns: List<Heading>) {
  set_time_limit(120s)
  var game = played(roof, turns)
  _ = follow(edit game)
  expect suits_everyone(game.neighborhood.viewers, game.heading())
}

// The plain model, from README.md's rules. It plays each supposed viewer through the whole path.
fn shouts_along(path: [Heading], longest: Int, fit: Fit) -> List<Shout> {
  supposed = Transmitter { bearing: fit.bearing, reach: 3 }
  List.filled_by(path.size - longest - 1, turn => {
    step = longest + 1 + turn - fit.delay
    supposed.compare(path[step - 1], path[step])
  })
}

fn plain_hint(seen: Sight, longest: Int) -> Hint {
  blank = Finding { delays: [], bearings: [] }
  var findings = Trio { gran: blank, dad: blank, pip: blank }
  var is_in_reach = [true; 24], totals = [0; 24]
  for who in Relative.all {
    heard = seen.log.map(shouts => shouts.get(who))
    theirs = List
      .filled_by(24 * longest, i => Fit { delay: 1 + i % longest, bearing: i / longest })
      .filter(fit => shouts_along(seen.path, longest, fit) == heard)
    edit found = findings.get(who)
    for fit in theirs {
      if not found.delays.has(fit.delay) { found.delays.push(fit.delay) }
      if not found.bearings.has(fit.bearing) { found.bearings.push(fit.bearing) }
    }

    found.delays.sort()
    for to in all_headings {
      if theirs.any(fit => gap(to, fit.bearing) > seen.reaches.get(who)) { is_in_reach[to] = false }
      onward = seen.path + List.filled(10, to)
      var groups = Map<List<Shout>, Int>()
      for fit in theirs {
        groups.get_or_insert(shouts_along(onward, longest, fit), 0) += 1
      }

      totals[to] += groups.values().sum(size => size * (size - 1) / 2)
    }
  }

  here = seen.heading()
  var outward: List<Heading> = [here]
  for off in 1..=12 { outward += [(here + off) % 24, (here + 24 - off) % 24] }

  if is_in_reach[here] { return Hint { findings, advice: :bolt_here, heading: here } }
  if outward.first_where(to => is_in_reach[to]) is some(heading) {
    return Hint { findings, advice: :turn_to_safety, heading }
  }

  best = outward.sorted_by(to => totals[to])[0]
  Hint { findings, advice: if best == here { :hold } else { :try_turning }, heading: best }
}

test "each hint is the plain model's, whether the player follows him, holds or wanders" {
  set_time_limit(120s)
  weather = each(Weather.calm, Weather.breezy, Weather.gale)
  for number in 1..=40 {
    var rng = random.new(number)
    var game = played(Roof { weather, number }, [])
    for _ in 0..14 {
      given = hint(Sight(game))
      expect given == plain_hint(Sight(game), weather.longest_delay)
      game.turn_to([given.heading, given.heading, game.heading(), rng.below(24)][rng.below(4)])
    }
  }
}
