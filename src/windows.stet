// Works out when it's safe to set out.
part windows_by_span

import time
import ./tides { Crossing, Water }
import ./units { Second, minutes_per_day }
import ./zones { Span, Zone }

pub type MinuteOfDay = Int where 0 <= it < minutes_per_day

// The minutes of a day in which one may set out. Both ends are included.
pub data Window { first: MinuteOfDay, last: MinuteOfDay } where first <= last

pub spec fn offers(windows: [Window], minute: Int) -> Bool {
  any window in windows { window.first <= minute <= window.last }
}

// Each window ends before the next begins, and no two could be joined.
pub spec fn are_ordered_and_apart(windows: [Window]) -> Bool {
  every i in 1..windows.size { windows[i - 1].last + 1 < windows[i].first }
}

// Whoever sets out during this minute is across before the water reaches the limit. The minute of
// arrival is included, since they may leave at the very end of the minute of departure.
pub spec fn is_safe_departure(water: Water, crossing: Crossing, departure: Int) -> Bool {
  every minute in departure..=departure + crossing.minutes {
    tides.is_dry(water, minute, crossing.limit)
  }
}

// During this second, the zone's clocks show this date and this minute of it.
pub spec fn shows(zone: Zone, second: Second, day: time.Date, minute: Int) -> Bool {
  0 <= zone.face(second) - (day.day_number() * 24 * 60 + minute) * 60 < 60
}

// The clocks show this date and time at least once, and it's safe to set out whenever they do.
pub spec fn is_safe_time(
  water: Water,
  crossing: Crossing,
  zone: Zone,
  day: time.Date,
  minute: Int,
) -> Bool {
  (any second: Second { shows(zone, second, day, minute) }) and every second: Second {
    if shows(zone, second, day, minute) { is_safe_departure(water, crossing, second.floor_div(60)) }
  }
}

// Returns a local day's departure windows, in clock order. A crossing may end on a later day.
pub fn safe_windows(water: Water, crossing: Crossing, zone: Zone, day: time.Date) -> List<Window> {
  // **Whole crossing.** The windows offer every safe time of the day, and no other.
  claim every minute in 0..minutes_per_day {
    offers(result, minute) == is_safe_time(water, crossing, zone, day, minute)
  }

  claim are_ordered_and_apart(result)

  spans = zone.spans_of(day)
  prove every minute in 0..minutes_per_day {
    is_safe_in(spans, water, crossing, day, minute)
      == is_safe_time(water, crossing, zone, day, minute)
  } by {
    spans_agree_with_clocks(spans, water, crossing, zone, day, minute)
  }

  runs_of(safe_times(spans, water, crossing, day))
}

// Nobody who sets out while the clocks show an offered time is on the causeway when a reading, with
// its surge, is at the limit.
pub proof fn nobody_meets_a_high_reading(
  water: Water,
  crossing: Crossing,
  zone: Zone,
  day: time.Date,
  minute: MinuteOfDay,
  departure: Second,
  reading: tides.Reading,
) {
  require water.readings.has(reading) and shows(zone, departure, day, minute)
  require 0 <= reading.at - departure.floor_div(60) <= crossing.minutes

  claim if offers(safe_windows(water, crossing, zone, day), minute) {
    tides.stays_below(water, reading.height, reading.at, crossing.limit)
  }
}

// No crossing that's offered relies on a missing reading. In each of its minutes, the latest
// height, the next one and any correction are all above -20 m.
pub proof fn nobody_relies_on_a_missing_reading(
  water: Water,
  crossing: Crossing,
  zone: Zone,
  day: time.Date,
  minute: MinuteOfDay,
  departure: Second,
  during: Int,
) {
  require shows(zone, departure, day, minute)
  require 0 <= during - departure.floor_div(60) <= crossing.minutes

  claim if offers(safe_windows(water, crossing, zone, day), minute) {
    (every i in 1..water.readings.size {
      (earlier, later) = (water.readings[i - 1], water.readings[i])
      if earlier.at <= during < later.at { earlier.height > -20.0 and later.height > -20.0 }
    })
      and every surge in water.surges {
        if surge.from <= during < surge.until { surge.correction > -20.0 }
      }
  }
}

// Returns whether each time of the day is shown in some span, and is safe in all that show it.
fn safe_times(spans: [Span], water: Water, crossing: Crossing, day: time.Date) -> List<Bool> {
  claim result.size == minutes_per_day
  claim every minute in 0..minutes_per_day {
    result[minute] == is_safe_in(spans, water, crossing, day, minute)
  }

  by_span = spans.map(span => verdicts_in(span, water, crossing, day))

  List.filled_by(minutes_per_day, minute => {
    by_span.any(verdicts => verdicts[minute] is not :skipped)
      and by_span.all(verdicts => verdicts[minute] is not :unsafe)
  })
}

// What's known of setting out at one time on the clock.
type Verdict = skipped | safe | unsafe

// Judges each minute of the day's clock by this span alone.
fn verdicts_in(span: Span, water: Water, crossing: Crossing, day: time.Date) -> List<Verdict> {
  claim result.size == minutes_per_day
  claim every minute in 0..minutes_per_day {
    result[minute] == verdict_in(span, water, crossing, day, minute)
  }

  start = span.from.floor_div(60)
  is_safe = safe_minutes(water, crossing, start, span.until.ceil_div(60) - start)
  List.filled_by(minutes_per_day, minute => {
    (first, last) = real_minutes(span, day, minute) else return Verdict.skipped
    if is_safe[first - start] and is_safe[last - start] { :safe } else { :unsafe }
  })
}

// Returns the first and the last real minute in which the span's clocks show this time. They only
// differ if the offset has seconds, as some did before 1980.
fn real_minutes(span: Span, day: time.Date, minute: MinuteOfDay) -> (Int, Int)? {
  claim every second: Second {
    if span_shows(span, second, day, minute) {
      result is some((first, last))
        and (second.floor_div(60) == first or second.floor_div(60) == last)
    }
  }

  claim if result is some((first, last)) {
    (any second: Second {
      span_shows(span, second, day, minute) and second.floor_div(60) == first
    })
      and any second: Second {
        span_shows(span, second, day, minute) and second.floor_div(60) == last
      }
  }

  begins = (day.day_number() * minutes_per_day + minute) * 60 - span.offset
  (from, until) = (max(begins, span.from), min(begins + 60, span.until))
  if from >= until { return none }
  prove span_shows(span, from, day, minute) and span_shows(span, until - 1, day, minute)
  (from.floor_div(60), (until - 1).floor_div(60))
}

// Returns whether each of `count` real minutes from `start` is a safe departure.
fn safe_minutes(water: Water, crossing: Crossing, start: Int, count: Size) -> List<Bool> {
  claim result.size == count
  claim every minute in 0..count {
    result[minute] == is_safe_departure(water, crossing, start + minute)
  }

  var is_safe = List<Bool>(), dry_until = start
  for minute in 0..count {
    // What was found dry for the last departure needn't be looked at again.
    invariant every at in start + minute..dry_until { tides.is_dry(water, at, crossing.limit) }

    departure = start + minute
    dry_until = max(dry_until, departure)
    while dry_until - departure <= crossing.minutes and water.is_below(crossing.limit, dry_until) {
      invariant every at in departure..dry_until { tides.is_dry(water, at, crossing.limit) }

      dry_until += 1
    }

    is_safe.push(dry_until - departure > crossing.minutes)
  }

  is_safe
}

// Joins each run of safe minutes into one window.
fn runs_of(is_safe: [Bool]) -> List<Window> {
  require is_safe.size == minutes_per_day
  claim every minute in 0..minutes_per_day { offers(result, minute) == is_safe[minute] }
  claim are_ordered_and_apart(result)

  var windows = List<Window>(), first = 0
  for minute in 0..minutes_per_day {
    invariant 0 <= first <= minute and every at in first..minute { is_safe[at] }
    invariant first == minute or is_safe[minute]
    invariant every at in 0..minutes_per_day { offers(windows, at) == (at < first and is_safe[at]) }

    if is_safe[minute] {
      if is_safe.get(minute + 1) == true { continue }
      windows.push(Window { first, last: minute })
    }

    first = minute + 1
  }

  windows
}

// Returns true if `shown` offers a departure that `safe` doesn't. Either may be in any order.
pub fn exceeds(shown: [Window], safe: [Window]) -> Bool {
  claim result
    == any minute in 0..minutes_per_day { offers(shown, minute) and not offers(safe, minute) }

  for minute in 0..minutes_per_day {
    if includes(shown, minute) and not includes(safe, minute) { return true }
  }

  false
}

fn includes(windows: [Window], minute: MinuteOfDay) -> Bool {
  claim result == offers(windows, minute)

  windows.any(window => window.first <= minute <= window.last)
}
