// The games that one tab has and the browser's storage lacks, and how they're settled with what
// other tabs save. `saved` is always the games that were in storage when this tab last read it.
import ./diary { Diary }
import ./generator { Roof }
import ./progress { Entry, Progress, with_entry }

// `waiting` has the games that are still to be written. While there are any, a game whose save is
// erased or damaged stays on its roof too, in `vanished`, but isn't written unless it's played on.
pub type Unsaved { pub readonly waiting: Diary = Diary {}, vanished: Diary = Diary {} }
  claim if @waiting.roofs.is_empty() { @vanished.roofs.is_empty() }

pub fn Unsaved.new() -> Unsaved {
  claim result.waiting.roofs.is_empty()

  Unsaved {}
}

// This tab's game on a roof.
pub fn Unsaved.progress(self, saved: Diary, roof: Roof) -> Progress {
  claim if @waiting.roofs.is_empty() { identical(result, saved.progress(roof)) }

  if @waiting.roofs.has(roof) { return @waiting.progress(roof) }
  saved.roofs.get(roof) else @vanished.progress(roof)
}

// A save can fail with nothing to lose, as when the only unsaved guess has been rubbed out again.
pub fn Unsaved.differs_from(self, saved: Diary) -> Bool {
  @waiting.roofs.any((roof, game) => game != saved.progress(roof))
}

pub fn Unsaved.record(edit self, saved: Diary, roof: Roof, entry: Entry) {
  claim identical(@progress(saved, roof), with_entry((old self).progress(saved, roof), entry))

  // Every other roof's game is left alone.
  claim every other: Roof {
    if other != roof {
      identical(@progress(saved, other), (old self).progress(saved, other))
    }
  }

  before = @progress(saved, roof)
  after = with_entry(before, entry)
  if after != before { @waiting.roofs[roof] = after }
}

pub fn Unsaved.stop_waiting(edit self, settled: [Roof]) {
  @waiting.roofs.retain((roof, _) => not settled.has(roof))
  if @waiting.roofs.is_empty() { @vanished = Diary {} }
}

// Follows storage from `earlier` to `later`. Another tab's saved game wins over an unsaved one on
// the same roof, and this gives the roofs where something was lost by that.
pub fn Unsaved.give_way(edit self, earlier: Diary, later: Diary) -> List<Roof> {
  // Two tabs' games are never mixed. A roof that's been saved anew has that game, and every other
  // keeps this tab's, unless nothing is left waiting and the tab goes by storage alone.
  claim every roof: Roof {
    is_saved_anew = later.roofs.get(roof) is some(theirs) and earlier.roofs.get(roof) != theirs
    @waiting.roofs.has(roof) == ((old @waiting).roofs.has(roof) and not is_saved_anew)
      and identical(
        @progress(later, roof),
        if is_saved_anew or @waiting.roofs.is_empty() {
          later.progress(roof)
        } else {
          (old self).progress(earlier, roof)
        },
      )
  }

  // The roofs that it gives are just those whose unsaved game was replaced by a different one.
  claim every roof: Roof {
    own = (old self).progress(earlier, roof)
    is_replaced = later.roofs.has(roof) and @progress(later, roof) != own
    result.has(roof) == (own != earlier.progress(roof) and is_replaced)
  }

  if @waiting.roofs.is_empty() { return [] }
  changed = later.saved_since(earlier)
  lost = changed.filter(roof => {
    own = @progress(earlier, roof)
    own != earlier.progress(roof) and own != later.progress(roof)
  })

  @vanished.add_missing(earlier, later)
  @stop_waiting(changed)
  lost
}
