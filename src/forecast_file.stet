// Reads the file in which the warden gives the forecast. README.md describes its lines.
part forecast_meaning

import time
import zone
import ./tides { Crossing, Forecast, Metres, Reading, Surge, Traveller, Water }
import ./units { IssueTime, Minute }
import ./zones { Zone }

pub table Problem | message: Str {
  unknown_line    | "expected walkers, vehicles, issued, zone, tide, surge or end"
  crossing_form   | "expected minutes and a limit, as in: walkers minutes 90 limit 1.8"
  issued_form     | "expected one time, as in: issued 2027-01-08T05:00:30Z"
  zone_form       | "expected one name, as in: zone Europe/London"
  tide_form       | "expected a time and a height, as in: tide 2027-01-08T06:00Z 1.25"
  surge_form      | "expected two times and a correction, as in: surge FROM UNTIL +0.4"
  bad_minutes     | "a crossing takes a whole number of minutes, and at least 1"
  bad_height      | "expected metres, with at most three decimal places"
  high_limit      | "a limit is in metres, and has to be below 20"
  bad_time        | "expected a whole minute and its offset, as in 2027-01-08T06:00Z"
  bad_issue       | "expected a whole second and its offset, as in 2027-01-08T05:00:30Z"
  unknown_zone    | "expected an IANA zone's name, spelt exactly, as in Europe/London"
  repeated        | "this crossing was already given"
  reissued        | "the time of issue was already given"
  second_zone     | "the zone was already given"
  tide_order      | "each tide height has to be later than the one before"
  empty_surge     | "a surge has to end after it begins"
  surge_order     | "a surge can't begin until the one before has ended"
  lacks_crossing  | "both walkers and vehicles need a line before the end"
  outside_years   | "unless the zone is UTC, tide heights have to be in the UTC years 1980 to 9998"
  hidden_line     | "this comment may hide a line: it has a zero byte, or a break with no line feed"
  after_end       | "nothing may follow the end"
  cut_short       | "there's no end line, so the forecast may have been cut short"
}

pub data BadLine { number: Int, problem: Problem }

type Draft {
  crossings: Map<Traveller, Crossing>,
  water: Water,
  issued: IssueTime? = none,
  zone: Zone? = none,
}

// A forecast that was saved on a full disk may have lost its surges, and would then look safer than
// it is. So it only counts if it has its `end` line.
pub fn parse(text: Str) -> Forecast {
  // **Nothing is lost or made up.** The forecast has all that the text says, and nothing else.
  claim if succeeds { facts_in(result).heed(text.lines()) }
  claim if succeeds { facts_in(result).come_from(text.lines()) }
  claim if succeeds { has_end(text.lines()) }
  claim if succeeds { keeps_to_its_years(result) }

  var draft = Draft { crossings: Map(), water: Water.new() }, forecast: Forecast? = none
  lines = text.lines()
  for index, line in lines {
    invariant draft.facts().heed(lines[..index]) and draft.facts().come_from(lines)
    invariant if forecast is some(ended) { draft.ends_as(ended) and has_end(lines) }

    (statement, comment) = line.cut('#')
    words = statement.words().list()
    {
      if comment is some(remark) and may_hide_line(remark) { fail Problem.hidden_line }
      if words.is_empty() { continue }
      if forecast is not none { fail Problem.after_end }
      if words is ["end"] { forecast = draft.finish() } else { draft.add(words) }
    } catch problem {
      fail BadLine { number: index + 1, problem }
    }
  }

  forecast else fail BadLine { number: lines.size + 1, problem: :cut_short }
}

// An editor may show what follows one of these breaks as a line of its own, such as a surge. Zeros
// are what a crash leaves in place of text that never reached the disk.
fn may_hide_line(comment: Str) -> Bool {
  comment.trim_end().chars
    .any(c => c is '\r' | '\u{b}' | '\u{c}' | '\u{85}' | '\u{2028}' | '\u{2029}' | '\u{0}')
}

fn Draft.add(edit self, words: [Str]) {
  claim if succeeds {
    @facts().include(words) and @facts().add_only(words, (old self).facts())
  }

  claim every earlier: List<List<u8>> {
    if (old self).facts().include(earlier) { @facts().include(earlier) }
  }

  match words[0] {
    "tide" => if not @water.add_reading(parse_reading(words)) { fail Problem.tide_order }
    "surge" => if not @water.add_surge(parse_surge(words)) { fail Problem.surge_order }
    "issued" => {
      if @issued is not none { fail Problem.reissued }
      @issued = parse_issue(words)
    }
    "zone" => {
      if @zone is not none { fail Problem.second_zone }
      @zone = parse_zone(words)
    }
    else => {
      traveller = Traveller.from_name(words[0]) else fail Problem.unknown_line
      if @crossings.has(traveller) { fail Problem.repeated }
      @crossings[traveller] = parse_crossing(words)
    }
  }
}

fn Draft.finish(self) -> Forecast {
  claim if succeeds { @ends_as(result) }

  local = @zone else Zone.utc()
  if local != Zone.utc() and not @water.readings.all(is_in_zoned_years) {
    fail Problem.outside_years
  }

  Forecast {
    walkers: @crossings.get(:walkers) else fail Problem.lacks_crossing,
    vehicles: @crossings.get(:vehicles) else fail Problem.lacks_crossing,
    water: @water,
    issued: @issued,
    zone: local,
  }
}

fn is_in_zoned_years(reading: Reading) -> Bool {
  1980 <= time.date(Moment.from_seconds(reading.at * 60)).year <= 9998
}

fn parse_crossing(words: [Str]) -> Crossing {
  claim if succeeds { gives_crossing(words, words[0], result) }

  [_, "minutes", digits, "limit", height] = words else fail Problem.crossing_form
  minutes = digits.to_int() else fail Problem.bad_minutes
  if minutes < 1 { fail Problem.bad_minutes }
  limit = parse_metres(height)
  if limit >= tides.lowest_wrong_limit { fail Problem.high_limit }
  Crossing { minutes, limit }
}

fn parse_issue(words: [Str]) -> IssueTime {
  claim if succeeds and words[0] == "issued" { gives_issue(words, result) }

  [_, at] = words else fail Problem.issued_form
  parsed = zone.parse_iso8601(at) else fail Problem.bad_issue
  moment = parsed.moment() else fail Problem.bad_issue

  // A Moment leaves out what's below a microsecond.
  if moment.micros() % 1_000_000 != 0 or parsed.extra_nanos != 0 { fail Problem.bad_issue }
  IssueTime.of(moment.seconds()) else fail Problem.bad_issue
}

fn parse_zone(words: [Str]) -> Zone {
  claim if succeeds and words[0] == "zone" { gives_zone(words, result) }

  [_, name] = words else fail Problem.zone_form
  Zone.named(name) else fail Problem.unknown_zone
}

fn parse_reading(words: [Str]) -> Reading {
  claim if succeeds and words[0] == "tide" { gives_reading(words, result) }

  [_, at, height] = words else fail Problem.tide_form
  Reading { at: parse_minute(at), height: parse_metres(height) }
}

fn parse_surge(words: [Str]) -> Surge {
  claim if succeeds and words[0] == "surge" { gives_surge(words, result) }

  [_, start, end, correction] = words else fail Problem.surge_form
  (from, until) = (parse_minute(start), parse_minute(end))
  if until <= from { fail Problem.empty_surge }
  Surge { from, until, correction: parse_metres(correction) }
}

fn parse_metres(word: Str) -> Metres { Metres.read(word) else fail Problem.bad_height }

// The offset is required, since summer time that's taken for UTC would move the tide by an hour.
fn parse_minute(word: Str) -> Minute {
  claim if succeeds { gives_minute(word, result) }

  moment = zone.parse_iso8601(word)?.moment() else fail Problem.bad_time
  if moment.micros() % 60_000_000 != 0 { fail Problem.bad_time }
  Minute.of(moment.seconds() / 60) else fail Problem.bad_time
}
