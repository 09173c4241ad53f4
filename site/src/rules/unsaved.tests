import ./generator { RoofNumber, Weather }

fn roof(weather: Weather, number: RoofNumber) -> Roof { Roof { weather, number } }

test "roofs with like numbers keep their own games" {
  var unsaved = Unsaved()
  unsaved.record(Diary {}, roof(:gale, 1), :turn(5))
  other = each(roof(:gale, 11), roof(:gale, 257), roof(:gale, 1001), roof(:calm, 1))
  expect unsaved.progress(Diary {}, other) == Progress()
  unsaved.record(Diary {}, other, :bolt)
  expect unsaved.progress(Diary {}, roof(:gale, 1)) == with_entry(Progress(), :turn(5))
  expect unsaved.progress(Diary {}, other) == with_entry(Progress(), :bolt)
}

// The last two happen in another tab.
type Event = play(is_bolt: Bool) | save | save_elsewhere(is_blank: Bool) | erase

// A plain model of a tab, which has its own copy of every game.
data Copies { games: Diary = Diary {}, waiting: List<Roof> = [] }

test "a tab has the games, the queue of saves and the losses of a plain model" (
  events: List<(Weather, Event)>,
) {
  var unsaved = Unsaved(), saved = Diary {}, model = Copies {}
  for (weather, event) in events {
    here = roof(weather, 1)
    (earlier, own) = (copy saved, model.games.progress(here))
    match event {
      :play(is_bolt) => {
        entry: Entry = if is_bolt { :bolt } else { :turn(0) }
        unsaved.record(saved, here, entry)
        model.games.roofs[here] = with_entry(own, entry)
        if with_entry(own, entry) != own and not model.waiting.has(here) {
          model.waiting.push(here)
        }
      }
      :save => if model.waiting.has(here) {
        saved.roofs[here] = own
        unsaved.stop_waiting([here])
        model.waiting.retain(other => other != here)
      }
      :save_elsewhere(is_blank) => {
        theirs = if is_blank { Progress() } else { with_entry(saved.progress(here), :turn(0)) }
        saved.roofs[here] = theirs
        is_news = saved != earlier
        is_lost = is_news and own != earlier.progress(here) and own != theirs
        expect unsaved.give_way(earlier, saved) == if is_lost { [here] } else { [] }
        if is_news {
          model.games.roofs[here] = theirs
          model.waiting.retain(other => other != here)
        }
      }
      :erase => {
        _ = saved.roofs.swap_remove(here)
        expect unsaved.give_way(earlier, saved).is_empty()
      }
    }

    if model.waiting.is_empty() { model.games = copy saved }
    expect unsaved.waiting.roofs.keys() == model.waiting
    for shown in Weather.all.map(any_weather => roof(any_weather, 1)) {
      expect unsaved.progress(saved, shown) == model.games.progress(shown)
    }
  }
}
