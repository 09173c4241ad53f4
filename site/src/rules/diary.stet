// A game for each of some roofs, such as those in storage or those that are waiting to be saved.
import ./generator { Roof }
import ./progress { Progress }

pub data Diary { roofs: Map<Roof, Progress> = Map() }

pub fn Diary.progress(self, roof: Roof) -> Progress {
  // A roof that isn't in the diary starts afresh.
  claim if not @roofs.has(roof) { identical(result, Progress()) }

  @roofs.get(roof) else Progress()
}

// Lists the roofs whose game is new or different since an earlier diary.
pub fn Diary.saved_since(self, earlier: Diary) -> List<Roof> {
  @roofs.keys().filter(roof => earlier.roofs.get(roof) != @roofs.get(roof))
}
