// What the player believes about each relative.
import json { Json }
import ./compass { Heading, all_headings }
import ./family { Relative, Trio }
import ./neighborhood { Delay, Neighborhood, Viewer }
import ./reception { Reach, Transmitter }

// `pin` is where the player has marked the transmitter.
pub data Note { delay: Delay? = none, pin: Heading? = none }

pub Note is Json

pub const blank_notes = Trio { gran: Note {}, dad: Note {}, pip: Note {} }

pub fn true_notes(neighborhood: Neighborhood) -> Trio<Note> {
  Trio { gran, dad, pip } = neighborhood.viewers
  Trio { gran: true_note(gran), dad: true_note(dad), pip: true_note(pip) }
}

fn true_note(viewer: Viewer) -> Note {
  Note { delay: viewer.delay, pin: viewer.transmitter.bearing }
}

// Lists the headings that would suit everyone if the pins were right. It's none until all three are
// placed.
pub fn pinned_sweet_spot(reaches: Trio<Reach>, notes: Trio<Note>) -> List<Heading>? {
  var gold = copy all_headings
  for relative in Relative.all {
    supposed = Transmitter { bearing: try notes.get(relative).pin, reach: reaches.get(relative) }
    gold.retain(heading => supposed.is_watchable(heading))
  }

  gold
}
