// The address says which roof is being played, so a link to it shares the puzzle.
import browser
import locale
import router
import time
import ./rules/generator { Roof, RoofNumber, Weather, last_roof_number }

const first_day = time.Date { year: 2027, month: 1, day: 1 }

pub var todays_number = number_now()

// This is read once, so that midnight doesn't change the roof under a player's feet.
var opening_number = number_now()

pub live roof = Roof {
  weather: asked_weather() else :calm,
  number: asked_number() else @opening_number,
}

task follow_calendar {
  while true {
    await sleep(1m)
    @todays_number = number_now()
  }
}

// An address without a number would open another roof if it were reloaded tomorrow.
pub fn name_roof() {
  if asked_number() is none { router.replace(link(@roof)) }
}

// A reload then opens the same page, without opening a game's link again.
pub fn drop_turns() {
  match (router.query("weather"), router.query("roof")) {
    (some(weather), some(number)) => router.replace("?weather={weather}&roof={number}")
    (some(weather), none) => router.replace("?weather={weather}")
    (none, some(number)) => router.replace("?roof={number}")
    (none, none) => router.replace("./")
  }
}

pub fn names_real_roof() -> Bool { asked_weather() is not none and asked_number() is not none }

fn asked_weather() -> Weather? { Weather.from_name(try router.query("weather")) }

fn asked_number() -> RoofNumber? { RoofNumber.of(try (try router.query("roof")).to_int()) }

fn number_now() -> RoofNumber { number_for(locale.local_date(Clock.now()) else first_day) }

fn number_for(day: time.Date) -> RoofNumber {
  (day.day_number() - first_day.day_number()).floor_mod(last_roof_number) + 1
}

pub fn link(to: Roof) -> Href { "?weather={to.weather.name}&roof={to.number}" }

pub fn full_link(to: Roof) -> Text {
  "{window.location.origin}{window.location.pathname}{link(to)}"
}
