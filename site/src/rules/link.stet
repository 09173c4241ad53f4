// The turns in a game's link: the aerial's heading after each one, in degrees.
import ./compass { Heading, all_headings, degrees }
import ./generator { Roof }
import ./progress { Progress, with_entry }
import ./sight { look }

pub fn write_turns(turns: [Heading]) -> Text { turns.map(heading => spelled(heading)).join(",") }

// Gives none unless every entry is a heading, written just as `write_turns` would write it.
pub fn read_turns(written: Str) -> List<Heading>? {
  spec entries = written.parts(',')
  claim (result is not none)
    == (written.is_empty() or every entry in entries {
      any heading: Heading { entry == signed_decimal(15 * heading) }
    })

  claim if result is some(turns) {
    turns.size == (if written.is_empty() { 0 } else { entries.size })
      and every i, heading in turns { entries[i] == signed_decimal(15 * heading) }
  }

  var turns = List<Heading>()
  if written.is_empty() { return turns }
  for entry in written.split(',') {
    turns.push(try all_headings.first_where(heading => spelled(heading) == entry))
  }

  turns
}

fn spelled(heading: Heading) -> Text { "{degrees(heading)}" }

pub proof fn turns_read_back(turns: [Heading]) {
  claim read_turns(write_turns(turns)) is some(read) and read == turns
}

// In a new browser, a copied link gives the same moves and shouts as the game that it came from.
pub proof fn carries_the_game(saved: Progress, roof: Roof) {
  spec original = look(saved, roof)
  claim read_turns(write_turns(original.turns())) is some(linked)
    and look(with_entry(Progress(), :link(linked)), roof).path == original.path
    and look(with_entry(Progress(), :link(linked)), roof).log == original.log

  turns_read_back(original.turns())
}
