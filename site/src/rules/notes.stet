// What the player believes about each relative.
import json { Json }
import ./compass { Heading, gap, notches }
import ./family { Relative, Trio }
import ./neighborhood { Delay, Neighborhood, Viewer }
import ./reception { Reach, Transmitter }

// `pin` is where the player has marked the transmitter.
pub data Note { delay: Delay? = none, pin: Heading? = none }

pub Note is Json

pub const blank_notes = Trio { gran: Note {}, dad: Note {}, pip: Note {} }

pub fn true_notes(neighborhood: Neighborhood) -> Trio<Note> {
  claim every who: Relative {
    viewer = neighborhood.viewers.get(who)
    result.get(who) == Note { delay: viewer.delay, pin: viewer.transmitter.bearing }
  }

  Trio { gran, dad, pip } = neighborhood.viewers
  Trio { gran: true_note(gran), dad: true_note(dad), pip: true_note(pip) }
}

fn true_note(viewer: Viewer) -> Note {
  Note { delay: viewer.delay, pin: viewer.transmitter.bearing }
}

// Lists the headings that would suit everyone if the pins were right. It's none until all three are
// placed.
pub fn pinned_sweet_spot(reaches: Trio<Reach>, notes: Trio<Note>) -> List<Heading>? {
  claim (result is none) == any who: Relative { notes.get(who).pin is none }
  claim if result is some(headings) {
    every heading: Heading {
      headings.has(heading) == every who: Relative {
        notes.get(who).pin is some(pin) and gap(heading, pin) <= reaches.get(who)
      }
    }
  }

  supposed = [
    Transmitter { bearing: try notes.gran.pin, reach: reaches.gran },
    Transmitter { bearing: try notes.dad.pin, reach: reaches.dad },
    Transmitter { bearing: try notes.pip.pin, reach: reaches.pip },
  ]

  var found = List<Heading>()
  for heading in 0..notches {
    if supposed.all(transmitter => transmitter.is_watchable(heading)) { found.push(heading) }
  }

  found
}
