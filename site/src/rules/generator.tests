import ./family { Relative }

// This works out who has a picture from the bearings, without the functions that it checks.
fn winning_headings(viewers: Trio<Viewer>) -> List<Int> {
  var votes = [0; 24]
  for relative in Relative.all {
    Transmitter { bearing, reach } = viewers.get(relative).transmitter
    for off in -reach..=reach { votes[(bearing + off + 24) % 24] += 1 }
  }

  List.filled_by(24, heading => heading).filter(heading => votes[heading] == 3)
}

test "every roof can be won, but not where the aerial starts" {
  set_time_limit(120s)
  weather = each(Weather.calm, Weather.breezy, Weather.gale)
  for number in 1..=last_roof_number {
    made = generate(Roof { weather, number })
    winners = winning_headings(made.viewers)
    expect winners.size == weather.leeway
    expect made.drift.size == weather.longest_delay + 1
    expect not winners.has(made.drift[weather.longest_delay])
  }
}

test "nothing moves the aerial on a calm night" (number: RoofNumber) {
  expect Set.of(generate(Roof { weather: :calm, number }).drift).size == 1
}

test "a neighborhood with no heading for everyone is refused" {
  north = Viewer { transmitter: Transmitter { bearing: 0, reach: 3 }, delay: 1 }
  east = Viewer { ..north, transmitter: Transmitter { bearing: 6, reach: 3 } }
  too_far = Viewer { ..north, transmitter: Transmitter { bearing: 7, reach: 3 } }
  expect Neighborhood.checked(Trio { gran: north, dad: north, pip: east }, [0, 0]) is not none
  expect Neighborhood.checked(Trio { gran: north, dad: north, pip: too_far }, [0, 0]) is none
}

test "a roof stays as it was, since saved games and links name it only by its number" {
  made = generate(Roof { weather: :gale, number: 2 })
  expect made.drift == [17, 15, 12, 6, 2, 7]
  expect made.viewers.pip == Viewer { transmitter: Transmitter { bearing: 22, reach: 3 }, delay: 5 }
}
