// For the proof of `safe_windows`, which judges a day one span at a time.
part of windows

spec fn span_shows(span: Span, second: Int, day: time.Date, minute: Int) -> Bool {
  span.from <= second < span.until
    and 0 <= second + span.offset - (day.day_number() * 24 * 60 + minute) * 60 < 60
}

spec fn verdict_in(
  span: Span,
  water: Water,
  crossing: Crossing,
  day: time.Date,
  minute: Int,
) -> Verdict {
  opaque
  if not any second: Second { span_shows(span, second, day, minute) } { return :skipped }
  is_safe = every second: Second {
    if span_shows(span, second, day, minute) {
      is_safe_departure(water, crossing, second.floor_div(60))
    }
  }

  if is_safe { :safe } else { :unsafe }
}

spec fn is_safe_in(
  spans: [Span],
  water: Water,
  crossing: Crossing,
  day: time.Date,
  minute: Int,
) -> Bool {
  (any span in spans {
    verdict_in(span, water, crossing, day, minute) is not :skipped
  })
    and every span in spans {
      verdict_in(span, water, crossing, day, minute) is not :unsafe
    }
}

// Judging a time by the day's spans is the same as judging it by the zone's clocks.
proof fn spans_agree_with_clocks(
  spans: [Span],
  water: Water,
  crossing: Crossing,
  zone: Zone,
  day: time.Date,
  minute: MinuteOfDay,
) {
  require zone.has_spans(day, spans)
  claim is_safe_in(spans, water, crossing, day, minute)
    == is_safe_time(water, crossing, zone, day, minute)
}
