// The turns in a game's link: the aerial's heading after each one, in degrees.
import ./compass { Heading, all_headings, degrees }

pub fn write_turns(turns: [Heading]) -> Text { turns.map(heading => spelled(heading)).join(",") }

// Gives none unless every entry is a heading, written just as `write_turns` would write it.
pub fn read_turns(written: Str) -> List<Heading>? {
  var turns = List<Heading>()
  if written.is_empty() { return turns }
  for entry in written.split(',') {
    turns.push(try all_headings.first_where(heading => spelled(heading) == entry))
  }

  turns
}

fn spelled(heading: Heading) -> Text { "{degrees(heading)}" }
