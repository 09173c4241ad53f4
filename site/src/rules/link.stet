// The turns in a game's link: the aerial's heading after each one, in degrees.
import ./compass { Heading, degrees }

pub fn write_turns(turns: [Heading]) -> Text { turns.map(heading => spelled(heading)).join(",") }

fn spelled(heading: Heading) -> Text { "{degrees(heading)}" }

expect write_turns([12, 12, 0, 23]) == "180,180,0,345"
