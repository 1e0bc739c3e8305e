// What the warden's lines mean, for the claims on `parse`. None of this calls the parser's own
// helpers, so that one slip can't change both.
part of forecast_file

// What a forecast holds, or a draft of one.
spec data Facts {
  walkers: Crossing?,
  vehicles: Crossing?,
  water: Water,
  issued: IssueTime?,
  zone: Zone?,
}

spec fn facts_in(forecast: Forecast) -> Facts {
  Facts {
    walkers: forecast.walkers,
    vehicles: forecast.vehicles,
    water: forecast.water,
    issued: forecast.issued,
    zone: forecast.zone,
  }
}

spec fn Draft.facts(self) -> Facts {
  Facts {
    walkers: @crossings.get(:walkers),
    vehicles: @crossings.get(:vehicles),
    water: @water,
    issued: @issued,
    zone: @zone,
  }
}

spec fn Draft.ends_as(self, forecast: Forecast) -> Bool {
  facts_in(forecast) == Facts { ..@facts(), zone: @zone else Zone.utc() }
    and keeps_to_its_years(forecast)
}

spec fn keeps_to_its_years(forecast: Forecast) -> Bool {
  forecast.zone.name == "UTC" or every reading in forecast.water.readings {
    1980 <= time.date(Moment.from_seconds(reading.at * 60)).year <= 9998
  }
}

// Each line is blank, is the end, or gives one of these facts.
spec fn Facts.heed(self, lines: [Str]) -> Bool {
  every line in lines { words_in(line) is [] | ["end"] or @include(words_in(line)) }
}

spec fn Facts.include(self, words: [[u8]]) -> Bool {
  (any reading in @water.readings { gives_reading(words, reading) })
    or (any surge in @water.surges { gives_surge(words, surge) })
    or gives_crossing(words, "walkers", @walkers)
    or gives_crossing(words, "vehicles", @vehicles)
    or gives_issue(words, @issued)
    or gives_zone(words, @zone)
}

// Each of these facts is given by a line, except that UTC needs none.
spec fn Facts.come_from(self, lines: [Str]) -> Bool {
  (every reading in @water.readings {
    any line in lines { gives_reading(words_in(line), reading) }
  })
    and (every surge in @water.surges {
      any line in lines { gives_surge(words_in(line), surge) }
    })
    and (@walkers is none
      or any line in lines { gives_crossing(words_in(line), "walkers", @walkers) })
    and (@vehicles is none
      or any line in lines { gives_crossing(words_in(line), "vehicles", @vehicles) })
    and (@issued is none or any line in lines { gives_issue(words_in(line), @issued) })
    and (@zone is none
      or @zone?.name == "UTC"
      or any line in lines { gives_zone(words_in(line), @zone) })
}

// Each of these facts was known before, or is given by the words.
spec fn Facts.add_only(self, words: [[u8]], before: Facts) -> Bool {
  (every reading in @water.readings {
    before.water.readings.has(reading) or gives_reading(words, reading)
  })
    and (every surge in @water.surges {
      before.water.surges.has(surge) or gives_surge(words, surge)
    })
    and (@walkers == before.walkers or gives_crossing(words, "walkers", @walkers))
    and (@vehicles == before.vehicles or gives_crossing(words, "vehicles", @vehicles))
    and (@issued == before.issued or gives_issue(words, @issued))
    and (@zone == before.zone or gives_zone(words, @zone))
}

spec fn has_end(lines: [Str]) -> Bool {
  any line in lines { words_in(line) is ["end"] }
}

spec fn gives_reading(words: [[u8]], reading: Reading) -> Bool {
  words is ["tide", at, height]
    and gives_minute(at, reading.at)
    and gives_metres(height, reading.height)
}

spec fn gives_surge(words: [[u8]], surge: Surge) -> Bool {
  words is ["surge", from, until, correction]
    and gives_minute(from, surge.from)
    and gives_minute(until, surge.until)
    and gives_metres(correction, surge.correction)
}

spec fn gives_crossing(words: [[u8]], traveller: Str, crossing: Crossing?) -> Bool {
  crossing is some(given)
    and words is [who, "minutes", minutes, "limit", limit]
    and who == traveller.bytes
    and parsed_int(minutes) == given.minutes
    and gives_metres(limit, given.limit)
    and given.limit.units < 20_000
}

spec fn gives_issue(words: [[u8]], issued: IssueTime?) -> Bool {
  issued is some(given) and words is ["issued", at] and gives_second(at, given)
}

spec fn gives_zone(words: [[u8]], local: Zone?) -> Bool {
  local is some(given) and words is ["zone", name] and name == given.name.bytes
}

spec fn gives_minute(word: [u8], minute: Int) -> Bool { gives_second(word, minute * 60) }

spec fn gives_second(word: [u8], second: Int) -> Bool {
  word.utf8() is some(text)
    and zone.parse_iso8601(text)?.moment() is some(moment)
    and moment.micros() == second * 1_000_000
}

spec fn gives_metres(word: [u8], metres: Metres) -> Bool {
  word.utf8() is some(text) and Metres.read(text) == metres
}

// The words of a line, up to any comment.
spec fn words_in(line: Str) -> [[u8]] { line.cut('#').0.word_list() }
