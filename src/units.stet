// How real time is counted. Spec functions and the tests' model keep their own numbers.

pub const minutes_per_day = 24 * 60
pub const seconds_per_day = minutes_per_day * 60

// The calendar has the years 0 to 9999. These are its ends, in days since the start of 1970.
const calendar_start = -719_528
const calendar_end = 2_932_897

// Seconds since the start of 1970 in UTC. The range is that of a Moment, since a local day at
// either end of the calendar reaches beyond it.
pub type Second = Int where -576_460_752_303 <= it <= 576_460_752_303

// A time of issue is a Second that lies within the calendar.
pub type IssueTime = Second
  where calendar_start * seconds_per_day <= it < calendar_end * seconds_per_day

// Minutes since the start of 1970 in UTC, within the calendar.
pub type Minute = Int where calendar_start * minutes_per_day <= it < calendar_end * minutes_per_day
