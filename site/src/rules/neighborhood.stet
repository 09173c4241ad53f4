// A neighborhood is one puzzle: where the transmitters are, and how far behind each relative is.
import ./compass { Heading, notches }
import ./family { Relative, Trio }
import ./reception { Transmitter }

pub const max_delay = 5

pub type Delay = Int where 1 <= it <= max_delay

pub data Viewer { transmitter: Transmitter, delay: Delay }

pub fn suits_everyone(viewers: Trio<Viewer>, heading: Heading) -> Bool {
  claim result
    == every relative: Relative { viewers.get(relative).transmitter.is_watchable(heading) }

  Relative.all.all(relative => viewers.get(relative).transmitter.is_watchable(heading))
}

pub fn sweet_spot(viewers: Trio<Viewer>) -> List<Heading> {
  claim every heading: Heading { result.has(heading) == suits_everyone(viewers, heading) }

  // None is listed twice, so the size is the number of headings that win.
  claim every i in 1..result.size { result[i - 1] < result[i] }

  var found = List<Heading>()
  for heading in 0..notches {
    if suits_everyone(viewers, heading) { found.push(heading) }
  }

  found
}

// `drift` is where the aerial pointed on the turns before the player reached it, ending with where
// they find it. The first shouts are about those turns.
pub type Neighborhood { pub readonly viewers: Trio<Viewer>, pub readonly drift: List<Heading> }
  // Some heading gives all three channels a watchable picture.
  claim any heading: Heading { suits_everyone(@viewers, heading) }
  // Even the first shout has two real positions to compare.
  claim every relative: Relative { @viewers.get(relative).delay < @drift.size }

// Gives none unless these make a puzzle that can be played and won.
pub fn Neighborhood.checked(viewers: Trio<Viewer>, drift: [Heading]) -> Neighborhood? {
  spec can_be_won = any heading: Heading { suits_everyone(viewers, heading) }
  spec can_be_played = every who: Relative { viewers.get(who).delay < drift.size }
  claim (result is not none) == (can_be_won and can_be_played)
  claim if result is some(made) { made.viewers == viewers and made.drift == drift }

  if sweet_spot(viewers).is_empty() { return none }
  if Relative.all.any(relative => viewers.get(relative).delay >= drift.size) { return none }
  Neighborhood { viewers, drift }
}
