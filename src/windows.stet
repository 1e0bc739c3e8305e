// Works out when it's safe to set out.
import time
import ./tides { Crossing, Water, minutes_per_day }

pub type MinuteOfDay = Int where 0 <= it < minutes_per_day

// The minutes of a day in which one may set out. Both ends are included.
pub data Window { first: MinuteOfDay, last: MinuteOfDay } where first <= last

pub spec fn offers(windows: [Window], minute: Int) -> Bool {
  any window in windows { window.first <= minute <= window.last }
}

// Whoever sets out during this minute is across before the water reaches the limit. The minute of
// arrival is included, since they may leave at the very end of the minute of departure.
pub spec fn is_safe_departure(water: Water, crossing: Crossing, departure: Int) -> Bool {
  every minute in departure..=departure + crossing.minutes {
    tides.is_dry(water, minute, crossing.limit)
  }
}

pub spec fn midnight(day: time.Date) -> Int { day.day_number() * 24 * 60 }

// Returns a day's departure windows, in order. A crossing may end on a later day.
pub fn safe_windows(water: Water, crossing: Crossing, day: time.Date) -> List<Window> {
  // **Whole crossing.** The windows offer every safe departure of the day, and no other.
  claim every minute in 0..minutes_per_day {
    offers(result, minute) == is_safe_departure(water, crossing, midnight(day) + minute)
  }

  runs_of(safe_minutes(water, crossing, day.day_number() * minutes_per_day))
}

// Nobody who follows a window is on the causeway when a reading, with its surge, is at the limit.
pub proof fn nobody_meets_a_high_reading(
  water: Water,
  crossing: Crossing,
  day: time.Date,
  minute: MinuteOfDay,
  reading: tides.Reading,
) {
  require water.readings.has(reading)
  require 0 <= reading.at - (midnight(day) + minute) <= crossing.minutes

  claim if offers(safe_windows(water, crossing, day), minute) {
    tides.stays_below(water, reading.height, reading.at, crossing.limit)
  }
}

// Returns whether each minute of the day that begins at `start` is a safe departure.
fn safe_minutes(water: Water, crossing: Crossing, start: tides.Minute) -> List<Bool> {
  claim result.size == minutes_per_day
  claim every minute in 0..minutes_per_day {
    result[minute] == is_safe_departure(water, crossing, start + minute)
  }

  var is_safe = List<Bool>(), dry_until: Int = start
  for minute in 0..minutes_per_day {
    // What was found dry for the last departure needn't be looked at again.
    invariant every at in start + minute..dry_until { tides.is_dry(water, at, crossing.limit) }

    departure = start + minute
    dry_until = max(dry_until, departure)
    while dry_until - departure <= crossing.minutes and water.is_below(crossing.limit, dry_until) {
      invariant every at in departure..dry_until { tides.is_dry(water, at, crossing.limit) }

      dry_until += 1
    }

    is_safe.push(dry_until - departure > crossing.minutes)
  }

  is_safe
}

// Joins each run of safe minutes into one window.
fn runs_of(is_safe: [Bool]) -> List<Window> {
  require is_safe.size == minutes_per_day
  claim every minute in 0..minutes_per_day { offers(result, minute) == is_safe[minute] }

  var windows = List<Window>(), first = 0
  for minute in 0..minutes_per_day {
    invariant 0 <= first <= minute and every at in first..minute { is_safe[at] }
    invariant first == minute or is_safe[minute]
    invariant every at in 0..minutes_per_day { offers(windows, at) == (at < first and is_safe[at]) }

    if is_safe[minute] {
      if is_safe.get(minute + 1) == true { continue }
      windows.push(Window { first, last: minute })
    }

    first = minute + 1
  }

  windows
}

// Returns true if `shown` offers a departure that `safe` doesn't. Either may be in any order.
pub fn exceeds(shown: [Window], safe: [Window]) -> Bool {
  claim result
    == any minute in 0..minutes_per_day { offers(shown, minute) and not offers(safe, minute) }

  for minute in 0..minutes_per_day {
    if includes(shown, minute) and not includes(safe, minute) { return true }
  }

  false
}

fn includes(windows: [Window], minute: MinuteOfDay) -> Bool {
  claim result == offers(windows, minute)

  windows.any(window => window.first <= minute <= window.last)
}
