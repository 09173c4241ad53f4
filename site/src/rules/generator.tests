import codec
import sha256
import ./family { Relative }

// This works out who has a picture from the bearings, without the functions that it checks.
fn winning_headings(viewers: Trio<Viewer>) -> List<Int> {
  var votes = [0; 24]
  for relative in Relative.all {
    Transmitter { bearing, reach } = viewers.get(relative).transmitter
    for off in -reach..=reach { votes[(bearing + off + 24) % 24] += 1 }
  }

  List.filled_by(24, heading => heading).filter(heading => votes[heading] == 3)
}

test "every roof can be won, but not where the aerial starts" {
  set_time_limit(120s)
  weather = each(Weather.calm, Weather.breezy, Weather.gale)
  for number in 1..=last_roof_number {
    made = generate(Roof { weather, number })
    winners = winning_headings(made.viewers)
    expect winners.size == weather.leeway
    expect made.drift.size == weather.longest_delay + 1
    expect not winners.has(made.drift[weather.longest_delay])
  }
}

test "nothing moves the aerial on a calm night" (number: RoofNumber) {
  expect Set.of(generate(Roof { weather: :calm, number }).drift).size == 1
}

test "a neighborhood with no heading for everyone is refused" {
  north = Viewer { transmitter: Transmitter { bearing: 0, reach: 3 }, delay: 1 }
  east = Viewer { ..north, transmitter: Transmitter { bearing: 6, reach: 3 } }
  too_far = Viewer { ..north, transmitter: Transmitter { bearing: 7, reach: 3 } }
  expect Neighborhood.checked(Trio { gran: north, dad: north, pip: east }, [0, 0]) is not none
  expect Neighborhood.checked(Trio { gran: north, dad: north, pip: too_far }, [0, 0]) is none
}

test "a roof stays as it was, since saved games and links name it only by its number" {
  made = generate(Roof { weather: :gale, number: 2 })
  expect made.drift == [17, 15, 12, 6, 2, 7]
  expect made.viewers.pip == Viewer { transmitter: Transmitter { bearing: 22, reach: 3 }, delay: 5 }
}

// Writes out all that makes a puzzle: each relative's bearing, reach and delay, and then the drift.
fn written_out(made: Neighborhood) -> Text {
  viewers = [made.viewers.gran, made.viewers.dad, made.viewers.pip].map(
    viewer => "{viewer.transmitter.bearing} {viewer.transmitter.reach} {viewer.delay}"
  )

  "{viewers.join(", ")}; {made.drift.map(heading => "{heading}").join(" ")}"
}

// This is the roof that the page tests play, as helpers.tests describes it.
expect written_out(generate(Roof { weather: :breezy, number: 1 }))
  == "13 4 1, 9 5 2, 16 3 4; 3 1 23 21 20"

// If this fails, put the generator back and leave the digests alone. With new ones, people's saved
// games would be played back in other neighborhoods. New kinds of puzzle need a new weather.
test "none of the 29,997 published puzzles has changed" {
  set_time_limit(120s)
  (name, published) = each(
    ("calm", "15fe58f9ae92322ee6d07dca8027d10eba4b2352aa742f0d8a0f6c78056b65d2"),
    ("breezy", "b43ae8c1da374bd98c9650003a7d88ff05e8eefdca11ea2c8fca1a1b941c8e69"),
    ("gale", "dccbc919c5ac7cf58328f1efff86ef18901cef0e4e65b1b9fecae921250ed573"),
  )
  weather = Weather.from_name(name) else panic("saves and links use this name")
  var puzzles = ""
  for number in 1..=9999 {
    puzzles.add("{written_out(generate(Roof { weather, number }))}\n")
  }

  expect codec.hex(sha256.sha256(puzzles)) == published
}

// Stars aren't saved but worked out again, so a new airtime would change those of finished games.
test "each weather is as README.md's table says" {
  expect Weather.all.map(weather => (weather.longest_delay, weather.leeway, weather.airtime))
    == [(3, 3, 16), (4, 2, 14), (5, 1, 13)]
}
