// The diary that the browser keeps, which all of its tabs share.
import storage
import ./rules/awards { Award }
import ./rules/family { Trio }
import ./rules/generator { Roof }
import ./rules/notes { Note }
import ./rules/progress { Diary, Entry }
import ./rules/sight { Sight }

live diary = storage.slot("diary", Diary(), from_text: Diary.read)

pub fn look(roof: Roof) -> Sight { sight.look(@diary.value, roof) }

pub fn notes_on(roof: Roof) -> Trio<Note> { @diary.value.progress(roof).notes }

pub fn awards_on(roof: Roof) -> List<Award> { awards.earned_on(@diary.value, roof) }

pub fn record(roof: Roof, entry: Entry) { @diary.change(it => it.record(roof, entry)) }

// An entry that builds on the game so far needs the latest save, which this tab may not have heard
// of yet.
pub fn catch_up() { @diary.read_again() }
