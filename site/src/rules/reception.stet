// How good a channel's picture is, and what its viewer shouts when that changes.
import ./compass { Heading, gap, half_circle }

pub const watchable_signal = 60

// The signal falls off a small cliff, so that a near miss looks clearly worse than a narrow hit.
const best_unwatchable_signal = 45

pub type Signal = Int where 0 <= it <= 100

// How many notches the aerial can be off a transmitter, and still give a watchable picture.
pub type Reach = Int where 2 <= it <= 6

pub data Transmitter { bearing: Heading, reach: Reach }

pub table Shout | word: Str {
  better        | "Better"
  worse         | "Worse"
  same          | "Same"
}

pub fn Transmitter.signal(self, heading: Heading) -> Signal {
  off = gap(heading, @bearing)
  if off <= @reach {
    100 - (100 - watchable_signal) * off / @reach
  } else {
    best_unwatchable_signal * (half_circle - off) / (half_circle - @reach - 1)
  }
}

pub fn Transmitter.is_watchable(self, heading: Heading) -> Bool {
  claim result == (gap(heading, @bearing) <= @reach)

  @signal(heading) >= watchable_signal
}

// Compares the pictures at two headings. Every notch counts, even deep in the snow, so a shout
// always tells which of the two is nearer the transmitter.
pub fn Transmitter.compare(self, from: Heading, to: Heading) -> Shout {
  claim (result == :better) == (gap(to, @bearing) < gap(from, @bearing))
  claim (result == :worse) == (gap(to, @bearing) > gap(from, @bearing))

  change = @signal(to) - @signal(from)
  if change > 0 { :better } else if change < 0 { :worse } else { :same }
}
