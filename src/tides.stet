// The warden's forecast, and what it says about the water on the causeway.
import time
import ./units { IssueTime, Minute }
import ./zones { Span, Zone }

// A whole tide could pass unseen in a long gap between readings, so such a gap counts as flooded.
const max_gap_minutes = 60

pub type Metres = Decimal(3)
pub type Traveller = walkers | vehicles

// A height or a correction this low, or lower, is a mark for a missing reading, such as -99.
const highest_missing_mark: Metres = -20.0

// A limit this high, or higher, is taken for a mistake, such as one given in centimetres.
pub const lowest_wrong_limit: Metres = 20.0

fn is_missing(height: Metres) -> Bool { height <= highest_missing_mark }

// How long a crossing takes, and the height that the water has to stay below.
pub data Crossing { minutes: Int, limit: Metres } where minutes > 0

// The height of the tide at one time.
pub data Reading { at: Minute, height: Metres }

// A correction that's added to the tide, starting at `from` and ending just before `until`.
pub data Surge { from: Minute, until: Minute, correction: Metres } where from < until

pub type Water { pub readonly readings: List<Reading> = [], pub readonly surges: List<Surge> = [] }
  claim every j in 0..@readings.size {
    every i in 0..j { @readings[i].at < @readings[j].at }
  }
  claim every j in 0..@surges.size {
    every i in 0..j { @surges[i].until <= @surges[j].from }
  }

pub data Forecast {
  walkers: Crossing,
  vehicles: Crossing,
  water: Water,
  issued: IssueTime? = none,
  zone: Zone = Zone.utc(),  // whose days and times the tables give
}

pub fn Forecast.crossing(self, traveller: Traveller) -> Crossing {
  match traveller {
    :walkers => @walkers
    :vehicles => @vehicles
  }
}

pub fn Water.new() -> Water { Water {} }

// Returns false, and adds nothing, unless the reading is later than all the others.
pub fn Water.add_reading(edit self, reading: Reading) -> Bool {
  claim result == every earlier in old @readings { earlier.at < reading.at }
  claim @readings == if result { old @readings + [reading] } else { old @readings }
  claim @surges == old @surges

  if @readings.last() is some(latest) and reading.at <= latest.at { return false }
  @readings.push(reading)
  true
}

// Returns false, and adds nothing, if the surge begins before the previous one has ended.
pub fn Water.add_surge(edit self, surge: Surge) -> Bool {
  claim result == every earlier in old @surges { earlier.until <= surge.from }
  claim @surges == if result { old @surges + [surge] } else { old @surges }
  claim @readings == old @readings

  if @surges.last() is some(latest) and surge.from < latest.until { return false }
  @surges.push(surge)
  true
}

pub spec fn Water.has_reading_on(self, zone: Zone, day: time.Date) -> Bool {
  any reading in @readings { zone.shows_day(reading.at * 60, day) }
}

// The local days that have a reading, in order.
pub fn Water.days(self, zone: Zone) -> List<time.Date> {
  claim every day: time.Date { result.has(day) == @has_reading_on(zone, day) }
  claim every j in 0..result.size {
    every i in 0..j { result[i].day_number() < result[j].day_number() }
  }

  zone.dates_at(@readings.map(reading => reading.at * 60))
}

// Returns true if this is one of `days`, without going through all the readings.
pub fn Water.has_day(self, zone: Zone, day: time.Date) -> Bool {
  claim result == @has_reading_on(zone, day)

  zone.spans_of(day).any(span => @has_reading_in(span))
}

fn Water.has_reading_in(self, span: Span) -> Bool {
  claim result == any reading in @readings { span.from <= reading.at * 60 < span.until }

  next = @readings.partition_point(reading => reading.at * 60 < span.from)
  @readings.get(next) is some(reading) and reading.at * 60 < span.until
}

// The surges that lie outside the tide heights, in order.
pub fn Water.unused_surges(self) -> List<Surge> {
  claim every surge: Surge {
    result.has(surge) == (@surges.has(surge) and not @meets_tide(surge))
  }

  // No surge is called unused if it changes the water in a minute when someone could be crossing.
  claim every surge in result {
    every minute in surge.from..surge.until {
      every limit: Metres { not is_dry(self, minute, limit) }
    }
  }

  (some(first), some(last)) = (@readings.first(), @readings.last()) else return @surges
  @surges.filter(surge => surge.until <= first.at or surge.from >= last.at)
}

spec fn Water.meets_tide(self, surge: Surge) -> Bool {
  (any reading in @readings { reading.at < surge.until })
    and any reading in @readings { reading.at > surge.from }
}

// This height of tide is below the limit, once it's corrected by any surge in that minute. Neither
// is a mark for a missing reading.
pub spec fn stays_below(water: Water, tide: Metres, minute: Int, limit: Metres) -> Bool {
  if tide.units <= -20_000 { return false }
  if any surge in water.surges { surge.from <= minute < surge.until } {
    every surge in water.surges {
      if surge.from <= minute < surge.until {
        surge.correction.units > -20_000 and tide.units + surge.correction.units < limit.units
      }
    }
  } else {
    tide.units < limit.units
  }
}

// The minute lies between two readings that are at most an hour apart, and both are low enough.
pub spec fn is_dry(water: Water, minute: Int, limit: Metres) -> Bool {
  any i in 1..water.readings.size {
    water.readings[i - 1].at <= minute < water.readings[i].at
      and water.readings[i].at - water.readings[i - 1].at <= 60
      and stays_below(water, water.readings[i - 1].height, minute, limit)
      and stays_below(water, water.readings[i].height, minute, limit)
  }
}

// Returns true if the water is known to be below the limit for the whole of this minute.
pub fn Water.is_below(self, limit: Metres, minute: Int) -> Bool {
  claim result == is_dry(self, minute, limit)

  next = @readings.partition_point(reading => reading.at <= minute)
  if next == 0 or next == @readings.size { return false }
  before = @readings[next - 1]
  after = @readings[next]
  if after.at - before.at > max_gap_minutes { return false }
  correction = @correction_at(minute)
  if is_missing(before.height) or is_missing(after.height) or is_missing(correction) {
    return false
  }

  // The tide is a curve that bulges above a straight line near high water, so don't interpolate.
  tide = max(before.height.units, after.height.units)
  i128(tide) + correction.units < limit.units
}

fn Water.correction_at(self, minute: Int) -> Metres {
  claim every surge in @surges {
    if surge.from <= minute < surge.until { result == surge.correction }
  }

  claim result == 0 or any surge in @surges { surge.from <= minute < surge.until }

  next = @surges.partition_point(surge => surge.until <= minute)
  if @surges.get(next) is some(surge) and surge.from <= minute { surge.correction } else { 0 }
}
