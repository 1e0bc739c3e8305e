// A slow, plain account of the tables, for tests of the whole program. It makes up a forecast as
// text, and works out the safe departures from its own numbers, with none of the program's code.
import random
import time

// Minutes are counted from the start of the day on which a test's clock starts, 2027-03-01.
const epoch_seconds = 1_803_859_200

// How many minutes these zones are ahead of UTC in that week. test/clock_changes.py has the nights
// when the clocks change.
pub data Place { zone: Text, ahead: Int }

pub const places = [
  Place { zone: "UTC", ahead: 0 },
  Place { zone: "Europe/London", ahead: 0 },
  Place { zone: "Europe/Paris", ahead: 60 },
  Place { zone: "America/St_Johns", ahead: -210 },
]

pub data Sign { day: Int, traveller: Text }

// The signs that a forecast can reach, in the order that they have to be written.
pub fn all_signs() -> List<Sign> {
  [0, 1, -1].flat_map(day => ["walkers", "vehicles"].map(traveller => Sign { day, traveller }))
}

fn Sign.date(self) -> time.Date { time.date(moment(@day * 1440)) }

pub fn Sign.name(self) -> Text { "{@date()}-{@traveller}.txt" }

pub fn Sign.next(self) -> Sign { Sign { ..self, day: @day + 1 } }

pub fn Sign.table_for(self, place: Place, departures: [Int], tomorrow: [Int]) -> Text {
  var text = "Causeway crossing times for {@traveller} on {@date()} ({place.zone})\n"
  for i, minute in departures {
    if departures.get(i - 1) != minute - 1 { text.add("Set out {hour_and_minute(minute)}") }
    if departures.get(i + 1) != minute + 1 { text.add(" to {hour_and_minute(minute)}\n") }
  }

  text += if departures.is_empty() {
    "Do not cross.\n"
  } else {
    "Do not set out at any other time.\n"
  }

  (some(first), some(last)) = (tomorrow.first(), tomorrow.last()) else return text
  text + "Tomorrow's first window is {hour_and_minute(first)} to {hour_and_minute(last)}.\n"
}

// Heights are in decimetres.
pub type Weather {
  pub readonly text: Text = "",
  pub readonly days: Set<Int> = Set(),
  pub readonly issued: Int?,  // in seconds
  pub readonly place: Place,
  pub readonly unused: List<Text> = [],      // the report's lines for surges that meet no tide
  chart: Map<Int, Int> = Map(),              // the water in each minute for which it's known
  crossings: Map<Text, (Int, Int)> = Map(),  // the minutes and the limit
}

// Makes up some hours of tides and surges around one of today's two midnights.
pub fn Weather.new(edit rng: random.Rng, midnight: Int, issued: Int?, place: Place) -> Weather {
  var weather = Weather { issued, place }, at = midnight - rng.below(300), previous: Int? = none
  if issued is some(second) {
    weather.text.add("issued {stamp(edit rng, second.floor_div(60), second.floor_mod(60))}\n")
  }

  if place.zone != "UTC" { weather.text.add("zone {place.zone}\n") }
  for traveller in ["walkers", "vehicles"] {
    (minutes, limit) = (1 + rng.below(40), 4 + rng.below(6))
    weather.crossings[traveller] = (minutes, limit)
    weather.text.add("{traveller} minutes {minutes} limit {metres(limit)}\n")
  }

  var tides = List<Int>()
  for _ in 0..rng.below(16) {
    (step, height) = (1 + rng.below(65), or_very_low(edit rng, rng.below(9) - 2))
    if previous is some(before) and step <= 60 and before > -200 and height > -200 {
      for minute in at..at + step { weather.chart[minute] = max(before, height) }
    }

    (at, previous) = (at + step, height)
    tides.push(at)
    weather.days.add((at + place.ahead).floor_div(1440))
    weather.text.add("tide {stamp(edit rng, at)} {metres(height)}\n")
  }

  at = midnight - 300
  for _ in 0..rng.below(16) {
    (from, correction) = (at + 20 * rng.below(3), or_very_low(edit rng, rng.below(13) - 5))
    at = from + 1 + rng.below(40)
    for minute in from..at {
      if correction <= -200 { _ = weather.chart.swap_remove(minute) }
      if edit weather.chart.get(minute) is some(level) { level += correction }
    }

    if not (tides.any(tide => tide < at) and tides.any(tide => tide > from)) {
      weather.unused.push("unused    surge {utc(from)} {utc(at)} is outside the tide heights")
    }

    weather.text.add("surge {stamp(edit rng, from)} {stamp(edit rng, at)} {metres(correction)}\n")
  }

  weather.text.add("end\n")
  weather
}

// Now and then, gives a mark for a missing reading, or the lowest height that isn't one.
fn or_very_low(edit rng: random.Rng, usual: Int) -> Int {
  if rng.below(10) == 0 { [-990, -200, -199][rng.below(3)] } else { usual }
}

// The report's last line if the forecast is out of turn. The clock says 09:00, or a little later.
pub fn Weather.refusal(self, remembered: Int?) -> Text? {
  match (remembered, @issued) {
    (some(latest), issued) if not (issued is some(second) and second >= latest) =>
      "not published: the signs follow a forecast issued "
        + utc(latest.floor_div(60), latest.floor_mod(60))
    (_, some(second)) if second > (9 * 60 + 5) * 60 =>
      "not published: the time of issue is ahead of the clock"
    else => none
  }
}

// Walks each crossing over the chart, and returns the safe ones' times by the place's clocks.
pub fn Weather.safe_departures(self, sign: Sign, place: Place) -> List<Int> {
  (minutes, limit) = @crossings.get(sign.traveller) else panic("both crossings are given")
  safe = @chart.keys().sorted().filter(departure => {
    for minute in departure..=departure + minutes {
      if not (@chart.get(minute) is some(level) and level < limit) { return false }
    }

    (departure + place.ahead).floor_div(1440) == sign.day
  })

  safe.map(departure => departure + place.ahead)
}

// The times in the first window of this sign's table, if it gets one.
pub fn Weather.first_window(self, sign: Sign) -> List<Int> {
  var window = List<Int>()
  if not @days.has(sign.day) { return window }
  for minute in @safe_departures(sign, @place) {
    if window.is_empty() or window.last() == minute - 1 { window.push(minute) }
  }

  window
}

pub fn Weather.forbids(self, sign: Sign, titled: Place, offered: [Int]) -> Bool {
  [titled, @place].any(place => {
    safe = @safe_departures(sign, place)
    offered.any(minute => not safe.has(minute))
  })
}

fn moment(minute: Int) -> Moment { Moment.from_seconds(epoch_seconds + minute * 60) }

fn date_and_time(minute: Int, seconds: Int) -> Text {
  "{"{moment(minute)}"[..16]}{if seconds == 0 { "" } else { ":{seconds.zero_pad(2)}" }}"
}

fn utc(minute: Int, seconds: Int = 0) -> Text { "{date_and_time(minute, seconds)}Z" }

fn hour_and_minute(minute: Int) -> Text { "{moment(minute)}"[11..16] }

fn stamp(edit rng: random.Rng, minute: Int, seconds: Int = 0) -> Text {
  (offset, written) = [(0, "Z"), (60, "+01:00"), (-210, "-03:30")][rng.below(3)]
  "{date_and_time(minute + offset, seconds)}{written}"
}

fn metres(decimetres: Int) -> Text {
  "{if decimetres < 0 { "-" } else { "" }}{decimetres.abs() / 10}.{decimetres.abs() % 10}"
}
