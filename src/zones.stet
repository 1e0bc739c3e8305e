// What the clocks in a time zone show. A `second` here is a real one, since the start of 1970 in
// UTC. A clock's `face` is the date and time that it shows, counted in the same way.
import time
import tzdata
import zone { OffsetSeconds }
import ./units { Second, seconds_per_day }

// No `OffsetSeconds` is as large as this.
const offset_bound = 8 * seconds_per_day

// The rules are built into the program, so judging a table needs no file but the table itself.
pub type Zone { pub readonly name: Text }
  claim rules_of(@name) is not none

pub fn Zone.utc() -> Zone {
  claim result.name == "UTC" and every second: Second { result.face(second) == second }

  Zone { name: "UTC" }
}

// Returns none unless it's an IANA zone's name, spelt exactly.
pub fn Zone.named(name: Str) -> Zone? {
  claim if result is some(found) { found.name == name }

  if rules_of(name) is none { none } else { Zone { name } }
}

fn rules_of(name: Str) -> zone.Zone? {
  if name == "UTC" { zone.Zone.new_utc() } else { tzdata.load(name) }
}

fn Zone.rules(self) -> zone.Zone { rules_of(@name) else panic("a Zone's name is a known one") }

pub spec fn Zone.face(self, second: Second) -> Int {
  second + @rules().offset_at(Moment.from_seconds(second)).seconds
}

pub spec fn Zone.shows_day(self, second: Second, day: time.Date) -> Bool {
  0 <= @face(second) - day.day_number() * 86_400 < 86_400
}

pub fn Zone.date_at(self, moment: Moment) -> time.Date {
  claim if 0 < time.date(moment).year < 9999 {
    result == time.date(moment + 1s * @rules().offset_at(moment).seconds)
  }

  @rules().to_local(moment).date
}

// Returns each date that the clocks show at any of these seconds, in order.
pub fn Zone.dates_at(self, seconds: [Second]) -> List<time.Date> {
  claim every day: time.Date {
    result.has(day) == any second in seconds { @shows_day(second, day) }
  }

  claim every j in 0..result.size {
    every i in 0..j { result[i].day_number() < result[j].day_number() }
  }

  rules = @rules()
  var numbers = seconds.map(second => {
    (second + rules.offset_at(Moment.from_seconds(second)).seconds).floor_div(seconds_per_day)
  })

  spec unsorted = numbers
  prove every day: time.Date {
    unsorted.has(day.day_number()) == any second in seconds { @shows_day(second, day) }
  }

  numbers.sort()  // Clocks may go back across midnight.
  numbers.dedup()
  prove every number: Int { numbers.has(number) == unsorted.has(number) }
  dates = numbers.map(number => time.Date.from_day_number(number))
  prove every day: time.Date { dates.has(day) == numbers.has(day.day_number()) }
  dates
}

// Seconds in which the clocks don't change, starting at `from` and ending just before `until`.
pub data Span { from: Second, until: Second, offset: OffsetSeconds } where from < until

// The spans cover just the seconds in which the clocks show this date, and have the right offsets.
pub spec fn Zone.has_spans(self, day: time.Date, spans: [Span]) -> Bool {
  (every second: Second {
    @shows_day(second, day) == any span in spans { span.from <= second < span.until }
  })
    and every span in spans {
      every second in span.from..span.until { @face(second) == second + span.offset }
    }
}

// Returns the time for which the clocks show this date, in order. A date that they skip has none,
// and there's a gap in it if they leave the date and then go back to it.
pub fn Zone.spans_of(self, day: time.Date) -> List<Span> {
  claim @has_spans(day, result)

  rules = @rules()
  midnight = day.day_number() * seconds_per_day
  end = midnight + seconds_per_day + offset_bound
  var spans = List<Span>(), at = midnight - offset_bound
  while at < end {
    moment = Moment.from_seconds(at)
    offset = rules.offset_at(moment).seconds
    change = rules.next_change(moment)?.micros().ceil_div(1_000_000) else end
    (from, until) = (max(at, midnight - offset), min(change, midnight + seconds_per_day - offset))
    if from < until { spans.push(Span { from, until, offset }) }
    at = change
  }

  spans
}
