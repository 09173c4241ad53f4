// What the player believes about each relative.
import json { Json }
import ./compass { Heading }
import ./family { Relative, Trio }
import ./neighborhood { Delay, Neighborhood, Viewer, sweet_spot }

// `pin` is where the player has marked the transmitter.
pub data Note { delay: Delay? = none, pin: Heading? = none }

pub Note is Json

pub const blank_notes = Trio { gran: Note {}, dad: Note {}, pip: Note {} }

pub fn true_notes(neighborhood: Neighborhood) -> Trio<Note> {
  Trio { gran, dad, pip } = neighborhood.viewers
  Trio { gran: true_note(gran), dad: true_note(dad), pip: true_note(pip) }
}

fn true_note(viewer: Viewer) -> Note {
  Note { delay: viewer.delay, pin: viewer.transmitter.bearing }
}

// Lists the headings that would suit everyone if the pins were right. It's none until all three are
// placed, so no real bearing can show through.
pub fn pinned_sweet_spot(neighborhood: Neighborhood, notes: Trio<Note>) -> List<Heading>? {
  var viewers = copy neighborhood.viewers
  for relative in Relative.all {
    viewers.get(relative).transmitter.bearing = try notes.get(relative).pin
  }

  sweet_spot(viewers)
}
