// A game for each of some roofs, such as those in storage or those that are waiting to be saved.
import ./generator { Roof }
import ./progress { Progress }

pub data Diary { roofs: Map<Roof, Progress> = Map() }

pub fn Diary.progress(self, roof: Roof) -> Progress {
  // A roof that isn't in the diary starts afresh.
  claim if not @roofs.has(roof) { identical(result, Progress()) }

  @roofs.get(roof) else Progress()
}

// Lists the roofs whose game is new or different since an earlier diary.
pub fn Diary.saved_since(self, earlier: Diary) -> List<Roof> {
  claim every roof: Roof {
    result.has(roof) == (@roofs.get(roof) is some(game) and earlier.roofs.get(roof) != game)
  }

  @roofs.keys().filter(roof => earlier.roofs.get(roof) != @roofs.get(roof))
}

// Adds the games that an earlier diary has and a later one lacks.
pub fn Diary.add_missing(edit self, earlier: Diary, later: Diary) {
  claim every roof: Roof {
    is_missing = earlier.roofs.has(roof) and not later.roofs.has(roof)
    identical(
      @roofs.get(roof),
      if is_missing { earlier.roofs.get(roof) } else { (old @roofs).get(roof) },
    )
  }

  for roof, game in earlier.roofs {
    if not later.roofs.has(roof) { @roofs[roof] = game }
  }
}
