// What the player believes about each relative.
import ./compass { Heading }
import ./family { Relative, Trio }
import ./neighborhood { Delay, Neighborhood, sweet_spot }

// `pin` is where the player has marked the transmitter.
pub data Note { delay: Delay? = none, pin: Heading? = none }

pub const blank_notes = Trio { gran: Note {}, dad: Note {}, pip: Note {} }

// Lists the headings that would suit everyone if the pins were right. It's none until all three are
// placed, so no real bearing can show through.
pub fn pinned_sweet_spot(neighborhood: Neighborhood, notes: Trio<Note>) -> List<Heading>? {
  var viewers = copy neighborhood.viewers
  for relative in Relative.all {
    viewers.get(relative).transmitter.bearing = try notes.get(relative).pin
  }

  sweet_spot(viewers)
}
