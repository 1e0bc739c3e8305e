// Decides whether it's a forecast's turn to be published, by its time of issue.
import ./tides { Minute }

// The warden's clock may be a little ahead of this one.
const clock_allowance = 5m

pub type OutOfTurn = superseded(by: Minute) | ahead_of_clock

// The folder remembers a time, and the forecast has an earlier one, or none.
spec fn is_superseded(issued: Minute?, remembered: Minute?) -> Bool {
  remembered is some(latest) and not (issued is some(minute) and minute >= latest)
}

spec fn is_ahead(issued: Minute?, now: Moment) -> Bool {
  issued is some(minute) and (minute - 5) * 60_000_000 > now.micros()
}

pub spec fn is_in_turn(issued: Minute?, remembered: Minute?, now: Moment) -> Bool {
  not is_superseded(issued, remembered) and not is_ahead(issued, now)
}

// Returns none if the forecast is in turn.
pub fn objection(issued: Minute?, remembered: Minute?, now: Moment) -> OutOfTurn? {
  claim match result {
    none => is_in_turn(issued, remembered, now)
    some(:superseded(by)) => is_superseded(issued, remembered) and remembered == by
    some(:ahead_of_clock) => not is_superseded(issued, remembered) and is_ahead(issued, now)
  }

  minute = issued else return remembered.map(latest => OutOfTurn.superseded(latest))
  if remembered is some(latest) and minute < latest { return :superseded(latest) }
  if Moment.from_seconds(minute * 60) - now > clock_allowance { :ahead_of_clock } else { none }
}

// A mistyped year can't shut out the forecasts that follow. Five minutes after any forecast was in
// turn, so is one that's issued then.
pub proof fn no_forecast_shuts_out_the_next(
  first: Minute,
  remembered: Minute?,
  now: Moment,
  next: Minute,
  later: Moment,
) {
  require next * 60_000_000 == later.micros() and later - now >= 5m

  claim if objection(first, remembered, now) is none { objection(next, first, later) is none }
}
