import ./generator { generate }

pub const breezy_one = Roof { weather: :breezy, number: 1 }

pub fn played(roof: Roof, turns: [Heading]) -> Game {
  var game = Game(generate(roof))
  for heading in turns { game.turn_to(heading) }

  game
}

test "before any shout, all that the weather allows fits, and nothing is safe" (roof: Roof) {
  seen = Sight(played(roof, []))
  fits = fits_for(seen, :pip)
  expect fits.size == 24 * roof.weather.longest_delay
  expect fits.all(fit => fit.delay <= roof.weather.longest_delay)
  expect safe_headings(seen).is_empty()
}

test "a heading can be safe before the transmitters are found" {
  seen = Sight(played(breezy_one, [12, 12, 6, 18, 14]))
  expect fits_for(seen, :dad) == [Fit { delay: 2, bearing: 9 }]
  expect fits_for(seen, :gran).size > 1
  expect safe_headings(seen) == [13, 14]
}

test "a winning heading isn't safe while a fit is out of its reach" {
  game = played(Roof { weather: :calm, number: 1 }, [16, 4, 6, 6, 14])
  expect suits_everyone(game.neighborhood.viewers, 14) and safe_headings(Sight(game)) == [16]
}

test "the first safe turn is the one found by playing again" (roof: Roof, turns: List<Heading>) {
  first = List
    .filled_by(turns.size + 1, turn => safe_headings(Sight(played(roof, turns[..turn]))))
    .find_where(safe => not safe.is_empty())
  expect first_safe_turn(Sight(played(roof, turns))) == first
}
