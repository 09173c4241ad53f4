// The diary that the browser keeps, which all of its tabs share.
import storage
import widgets/toasts
import ./rules/awards { Award }
import ./rules/compass { Heading }
import ./rules/family { Trio }
import ./rules/generator { Roof }
import ./rules/neighbor { Hint }
import ./rules/notes { Note }
import ./rules/progress { Diary, Entry }
import ./rules/sight { Sight }

const storage_key = "diary"
const retry_time = 10s

live diary = storage.slot(storage_key, Diary(), from_text: Diary.read)
live other_tabs = storage.watch(storage_key, on.outside_change: check_for_damage())

// The text that the browser held when this tab last caught up.
var caught_up_to: Text? = none

// The latest save that this tab has checked or written, so that it tells of any damage only once.
var checked: Text? = none

// A save can fail with nothing to lose, as when the only unsaved guess has been rubbed out again.
pub live is_unsaved = @diary.has_failed and not @diary.value.has_same_games(games_in(@caught_up_to))

task check_on_opening { check_for_damage() }

// A browser doesn't say when it has room again, and a bolted game has no next move to save it.
task keep_trying {
  run while @diary.has_failed

  loop {
    await sleep(retry_time)
    catch_up()
  }
}

pub fn look(roof: Roof) -> Sight { sight.look(@diary.value, roof) }

pub fn notes_on(roof: Roof) -> Trio<Note> { @diary.value.notes(roof) }

pub fn awards_on(roof: Roof) -> List<Award> { awards.earned_on(@diary.value, roof) }

pub fn hint_on(roof: Roof) -> Hint? { neighbor.hint_on(@diary.value, roof) }

pub fn hint_count_on(roof: Roof) -> Int { @diary.value.progress(roof).hint_count() }

pub fn is_behind(roof: Roof, linked: [Heading]) -> Bool {
  @diary.value.progress(roof).is_behind(linked)
}

pub fn record(roof: Roof, entry: Entry) {
  catch_up()
  @diary.change(it => it.record(roof, entry))
  @checked = stored()
}

// An entry that builds on the game so far needs the latest save, which this tab may not have heard
// of yet.
pub fn catch_up() {
  check_for_damage()
  if @diary.has_failed { save_again() } else { @diary.read_again() }
  @caught_up_to = stored()
}

fn stored() -> Text? { Storage.get(:local, storage_key) }

fn games_in(saved: Text?) -> Diary { Diary.read(saved else "") else Diary() }

fn check_for_damage() {
  saved = stored()
  if saved != @checked and saved is some(text) and progress.is_damaged(text) {
    warn("A saved game couldn't be read.")
  }

  @checked = saved
}

// After a failed save, a slot neither takes in another tab's saves nor writes over them. It would
// never save again, unless the two were joined.
fn save_again() {
  (earlier, later) = (games_in(@caught_up_to), games_in(stored()))
  for name in @diary.value.unsaved_losses(earlier, later) {
    warn("Another tab's game replaced your unsaved one on {progress.key_in_words(name)}.")
  }

  var joined = copy @diary.value
  joined.take_changes(earlier, later)
  @diary.set(joined)
  @checked = stored()
}

// A warning stays until it's dismissed, since the player may be looking at another tab.
pub fn warn(message: Str) { toasts.show(message, kind: :warning, duration: 0s) }
