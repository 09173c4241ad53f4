// The player's progress on every roof that they've tried.
import ./family { Trio }
import ./generator { Roof }
import ./notes { Note }
import ./progress { Entry, Progress, with_entry }

// Playing only ever calls `record`. `put` and `remove` are for following what's in storage.
pub type Diary { pub readonly roofs: Map<Roof, Progress> = Map() }

pub fn Diary.new() -> Diary {
  claim result.roofs.is_empty()
  claim every roof: Roof { identical(result.progress(roof), Progress()) }

  Diary {}
}

pub fn Diary.progress(self, roof: Roof) -> Progress { @roofs.get(roof) else Progress() }

pub fn Diary.notes(self, roof: Roof) -> Trio<Note> {
  claim result == @progress(roof).notes_in(roof.weather)

  @progress(roof).notes_in(roof.weather)
}

pub fn Diary.record(edit self, roof: Roof, entry: Entry) {
  claim identical(@progress(roof), with_entry((old self).progress(roof), entry))

  // Every other roof's game is left alone.
  claim every other: Roof {
    if other != roof { identical(@progress(other), (old self).progress(other)) }
  }

  @roofs.get_or_insert(roof, Progress()).record(entry)
}

pub fn Diary.put(edit self, roof: Roof, take game: Progress) { @roofs[roof] = game }

pub fn Diary.remove(edit self, roof: Roof) { _ = @roofs.swap_remove(roof) }

// Says whether a roof's game has been saved anew since an earlier save.
pub fn Diary.has_changed(self, earlier: Diary, roof: Roof) -> Bool {
  @roofs.get(roof) is some(game) and earlier.roofs.get(roof) != game
}

// Takes the games that have changed from one save to a later one, and keeps its own on other roofs.
pub fn Diary.take_changes(edit self, earlier: Diary, later: Diary) {
  claim every roof: Roof {
    if later.roofs.get(roof) is some(theirs) and earlier.roofs.get(roof) != theirs {
      identical(@progress(roof), theirs)
    } else {
      identical(@progress(roof), (old self).progress(roof))
    }
  }

  for roof, theirs in later.roofs {
    invariant every other: Roof {
      is_done = later.roofs.has(other) and not _rest.has(other)
      is_taken = is_done and earlier.roofs.get(other) != later.roofs.get(other)
      identical(
        @roofs.get(other),
        if is_taken { later.roofs.get(other) } else { (old @roofs).get(other) },
      )
    }

    if earlier.roofs.get(roof) != theirs { @roofs[roof] = theirs }
  }
}

// Gives the roofs of the games that weren't in the earlier save, and that `take_changes` would
// lose.
pub fn Diary.unsaved_losses(self, earlier: Diary, later: Diary) -> List<Roof> {
  claim every roof: Roof {
    own = @progress(roof)
    is_replaced = with_changes(self, earlier, later).progress(roof) != own
    result.has(roof) == (own != earlier.progress(roof) and is_replaced)
  }

  later.roofs.keys().filter(roof => {
    earlier.roofs.get(roof) != later.roofs.get(roof)
      and @progress(roof) != earlier.progress(roof)
      and @progress(roof) != later.progress(roof)
  })
}

fn with_changes(take diary: Diary, earlier: Diary, later: Diary) -> Diary {
  diary.take_changes(earlier, later)
  diary
}
