// The aerial clicks round in notches, clockwise from north.

pub const notches = 24
pub const half_circle = notches / 2
pub const degrees_per_notch = 360 / notches

pub type Heading = Int where 0 <= it < notches
pub type Gap = Int where 0 <= it <= half_circle

pub const all_headings: List<Heading> = List.filled_by(notches, heading => heading)

pub fn rotated(heading: Heading, clockwise: Int) -> Heading {
  claim (heading + clockwise - result) % notches == 0

  (heading + clockwise).floor_mod(notches)
}

// Counts the notches between two headings, the short way round.
pub fn gap(a: Heading, b: Heading) -> Gap {
  claim rotated(a, result) == b or rotated(b, result) == a

  apart = (a - b).abs()
  min(apart, notches - apart)
}

// Gives the shortest turn from one heading to another, which is negative if it's counterclockwise.
pub fn swing(from: Heading, to: Heading) -> Int {
  claim rotated(from, result) == to and result.abs() == gap(from, to)

  clockwise = (to - from).floor_mod(notches)
  if clockwise > half_circle { clockwise - notches } else { clockwise }
}

// Ties go to the nearest heading, and then clockwise.
pub spec fn wins_tie(from: Heading, one: Heading, other: Heading) -> Bool {
  one == other
    or gap(from, one) < gap(from, other)
    or (gap(from, one) == gap(from, other) and one == (from + gap(from, one)) % notches)
}

pub fn nearest(headings: [Heading], from: Heading) -> Heading? {
  claim (result is none) == headings.is_empty()
  claim if result is some(best) {
    headings.has(best) and every other in headings { wins_tie(from, best, other) }
  }

  headings.min_by(to => (gap(from, to), swing(from, to) < 0))
}

pub fn degrees(notch_count: Int) -> Int { notch_count * degrees_per_notch }

pub fn label(notch_count: Int) -> Text { "{degrees(notch_count)}°" }

expect gap(23, 1) == 2 and gap(0, 12) == 12 and gap(7, 7) == 0
expect swing(23, 1) == 2 and swing(1, 23) == -2
expect nearest([21, 1, 5], 23) == 1 and nearest([1, 22], 23) == 22 and nearest([], 23) is none
expect label(6) == "90°"
