// Makes the neighborhood for a numbered roof. The same roof always gets the same one.
import random { Rng }
import ./compass { Heading, gap, notches, rotated }
import ./family { Relative, Trio }
import ./neighborhood { Delay, Neighborhood, Viewer, suits_everyone, sweet_spot }
import ./reception { Reach, Transmitter }

// `gust` is the most notches that the wind moves the aerial in a turn, `leeway` is how many
// headings suit everyone, and `airtime` is how many turns there are before the shows start.
pub table Weather | title: Str | longest_delay: Delay | gust: Int | leeway: Int | airtime: Int {
  calm            | "Calm"     | 3                    | 0         | 3           | 16
  breezy          | "Breezy"   | 4                    | 3         | 2           | 14
  gale            | "Gale"     | 5                    | 6         | 1           | 13
}

pub const last_roof_number = 9999

pub type RoofNumber = Int where 1 <= it <= last_roof_number

pub data Roof { weather: Weather, number: RoofNumber }

pub fn Roof.in_words(self) -> Text { "{@weather.name} roof {@number}" }

// The aerial starts at least this many notches from any heading that wins.
const shortest_journey = 4

pub fn generate(roof: Roof) -> Neighborhood {
  claim sweet_spot(result.viewers).size == roof.weather.leeway
  claim not suits_everyone(result.viewers, result.drift[result.drift.size - 1])

  // The player can guess every delay, and can't tell one from the number of the wind's moves.
  claim every who: Relative { result.viewers.get(who).delay <= roof.weather.longest_delay }
  claim result.drift.size == roof.weather.longest_delay + 1

  var rng = random.stream(roof.number, Int(roof.weather))
  loop {
    viewers = Trio {
      gran: random_viewer(edit rng, roof.weather),
      dad: random_viewer(edit rng, roof.weather),
      pip: random_viewer(edit rng, roof.weather),
    }

    candidate = Neighborhood.checked(viewers, random_drift(edit rng, roof.weather)) else continue
    if is_good_puzzle(candidate, roof.weather) { return candidate }
  }
}

// These draw only with `below`, whose results Stet keeps the same from one release to the next.
// Saved games and shared links depend on that.
fn random_viewer(edit rng: Rng, weather: Weather) -> Viewer {
  Viewer {
    transmitter: Transmitter { bearing: rng.below(notches), reach: 3 + rng.below(3) },
    delay: 1 + rng.below(weather.longest_delay),
  }
}

// Its length depends on the weather alone, so that it gives nobody's delay away.
fn random_drift(edit rng: Rng, weather: Weather) -> List<Heading> {
  var heading: Heading = rng.below(notches)
  var drift: List<Heading> = [heading]
  for _ in 0..weather.longest_delay {
    heading = rotated(heading, rng.below(2 * weather.gust + 1) - weather.gust)
    drift.push(heading)
  }

  drift
}

fn is_good_puzzle(candidate: Neighborhood, weather: Weather) -> Bool {
  Trio { gran, dad, pip } = candidate.viewers
  bearings = [gran, dad, pip].map(viewer => viewer.transmitter.bearing)
  winners = sweet_spot(candidate.viewers)
  start = candidate.drift[candidate.drift.size - 1]

  winners.size == weather.leeway
    and winners.all(winner => gap(start, winner) >= shortest_journey)
    and Set.of(bearings).size == bearings.size
    and not (gran.delay == dad.delay and dad.delay == pip.delay)
}
