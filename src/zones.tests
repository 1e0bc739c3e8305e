import ./helpers { zone_named }

test "a zone's name is spelt exactly" {
  name = each("UTC", "Europe/London", "GB", "Etc/GMT-14", "America/Argentina/Buenos_Aires")
  expect zone_named(name).name == name
}

test "other names are unknown" {
  misspelt = ["", "utc", "europe/london", "Europe/Londo", "Europe/London ", "Europe/London\u{0}"]
  others = ["Europe", "BST", "+01:00", "GMT0BST", "localtime", "posix/Europe/London", "../UTC"]
  for name in misspelt { expect Zone.named(name) is none }
  for name in others { expect Zone.named(name) is none }
}

test "a date is listed once, even if the clocks go back to it" {
  midnight = 1_289_097_000  // A minute later, the clocks went back an hour.
  dates = zone_named("America/St_Johns").dates_at([midnight, midnight + 60, midnight + 3600])
  expect dates.map(day => "{day}") == ["2010-11-06", "2010-11-07"]
}

// Each span's start in UTC, and its length.
fn spans_on(name: Str, date: Str) -> Text {
  day = time.Date.parse(date) else panic("the date is well formed")
  spans = zone_named(name).spans_of(day).map(span => {
    "{zone.format("%dT%R", Moment.from_seconds(span.from))} {(span.until - span.from) / 60}m"
  })

  spans.join(", ")
}

test spans_on {
  "UTC", "0000-01-01"                 => "01T00:00 1440m"
  "UTC", "9999-12-31"                 => "31T00:00 1440m"
  "Europe/London", "2026-07-01"       => "30T23:00 1440m"
  "Europe/London", "2026-03-29"       => "29T00:00 60m, 29T01:00 1320m"
  "Europe/London", "2026-10-25"       => "24T23:00 120m, 25T01:00 1380m"
  "Australia/Lord_Howe", "2026-04-05" => "04T13:00 120m, 04T15:00 1350m"
  "America/St_Johns", "2010-11-06"    => "06T02:30 1440m, 07T02:31 59m"
  "America/St_Johns", "2010-11-07"    => "07T02:30 1m, 07T03:30 1440m"
  "Pacific/Apia", "2011-12-30"        => ""
  "Pacific/Auckland", "9999-01-01"    => "31T11:00 1440m"
}
