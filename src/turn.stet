// Decides whether it's a forecast's turn to be published, by its time of issue.
import ./units { IssueTime }

// The warden's clock may be a little ahead of this one.
const clock_allowance = 5m

pub type OutOfTurn = superseded(by: IssueTime) | ahead_of_clock

// The folder remembers a time, and the forecast has an earlier one, or none.
spec fn is_superseded(issued: IssueTime?, remembered: IssueTime?) -> Bool {
  remembered is some(latest) and not (issued is some(second) and second >= latest)
}

spec fn is_ahead(issued: IssueTime?, now: Moment) -> Bool {
  issued is some(second) and (second - 5 * 60) * 1_000_000 > now.micros()
}

pub spec fn is_in_turn(issued: IssueTime?, remembered: IssueTime?, now: Moment) -> Bool {
  not is_superseded(issued, remembered) and not is_ahead(issued, now)
}

// Returns none if the forecast is in turn.
pub fn objection(issued: IssueTime?, remembered: IssueTime?, now: Moment) -> OutOfTurn? {
  claim match result {
    none => is_in_turn(issued, remembered, now)
    some(:superseded(by)) => is_superseded(issued, remembered) and remembered == by
    some(:ahead_of_clock) => not is_superseded(issued, remembered) and is_ahead(issued, now)
  }

  second = issued else return remembered.map(latest => OutOfTurn.superseded(latest))
  if remembered is some(latest) and second < latest { return :superseded(latest) }
  if Moment.from_seconds(second) - now > clock_allowance { :ahead_of_clock } else { none }
}

// A mistyped year can't shut out the forecasts that follow. Five minutes after any forecast was in
// turn, so is one that's issued then.
pub proof fn no_forecast_shuts_out_the_next(
  first: IssueTime,
  remembered: IssueTime?,
  now: Moment,
  next: IssueTime,
  later: Moment,
) {
  require next * 1_000_000 == later.micros() and later - now >= 5m

  claim if objection(first, remembered, now) is none { objection(next, first, later) is none }
}
