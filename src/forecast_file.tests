import ./helpers { zone_named }

const sample = """
  # Issued by the warden.
  walkers  minutes 90 limit 1.8
  vehicles minutes 15 limit 2.05

  tide 1970-01-01T06:00Z -0.125
  tide 1970-01-01T07:30+01:00 1  # summer time
  surge 1970-01-01T05:00Z 1970-01-01T06:10Z +0.4
  surge 1970-01-01T06:10Z 1970-01-01T07:00:00Z -0.2
  end
  """

test "every kind of line is read" {
  forecast = parse(each(copy sample, sample.replace("\n", "\r\n"), "\u{feff}{sample}\n\n# bye\n"))
  expect forecast.crossing(:walkers) == Crossing { minutes: 90, limit: 1.8 }
  expect forecast.crossing(:vehicles) == Crossing { minutes: 15, limit: 2.05 }
  expect forecast.water.readings
    == [Reading { at: 360, height: -0.125 }, Reading { at: 390, height: 1.0 }]
  expect forecast.water.surges == [
    Surge { from: 300, until: 370, correction: 0.4 },
    Surge { from: 370, until: 420, correction: -0.2 },
  ]
}

// The claims on `parse` would allow it to refuse this.
test "a long forecast is accepted, with its kinds of line in any order" {
  var text = "", readings = List<Reading>(), surges = List<Surge>()
  for i in 0..500 {
    (from, until) = (Moment.from_seconds(i * 600), Moment.from_seconds(i * 600 + 60))
    height = Metres.units(i - 250)
    text.add("surge {from} {until} {height}\n\ttide  {until} {height}#{i}\n")
    if i == 100 { text.add("vehicles minutes 1 limit -3\n") }
    surges.push(Surge { from: i * 10, until: i * 10 + 1, correction: height })
    readings.push(Reading { at: i * 10 + 1, height })
  }

  forecast = parse(text + "walkers minutes 3000 limit 19.999\nend")
  expect forecast.water.readings == readings and forecast.water.surges == surges
}

test "a forecast that's cut short anywhere is refused" {
  for size in 0..sample.size { expect parse(sample[..size]) fails BadLine { .. } }
  expect parse(sample.trim_suffix("end")) fails BadLine { number: 9, problem: :cut_short }
}

// Puts the line just before the sample's end, and returns what's wrong with it.
fn problem_with(line: Str) -> Problem? {
  _ = parse(sample.replace("end", "{line}\nend")) catch bad {
    expect bad.number == 9
    return bad.problem
  }

  none
}

test "a wrong line is refused, with its number" {
  expect problem_with(each("cyclists minutes 5 limit 1", "end now")) == :unknown_line
  expect problem_with("walkers minutes 5 limit 1") == :repeated
  expect problem_with("tide 1970-01-01T08:00Z") == :tide_form
  expect problem_with("tide 1970-01-01T06:30Z 1") == :tide_order
  expect problem_with("surge 1970-01-01T08:00Z 0.1") == :surge_form
  expect problem_with("surge 1970-01-01T08:00Z 1970-01-01T08:00Z 0.1") == :empty_surge
  expect problem_with("surge 1970-01-01T06:59Z 1970-01-01T08:00Z 0.1") == :surge_order
  expect parse("{sample}\nend") fails BadLine { number: 10, problem: :after_end }
}

test "a time of issue is optional, and may be on any line before the end" {
  expect parse(sample).issued is none
  var lines = sample.lines()
  lines.insert(each(0..9), "issued 1970-01-01T05:00+01:00")
  expect parse(lines.join("\n")) == Forecast { ..parse(sample), issued: 240 * 60 }
}

test "a second time of issue, or a malformed one, is a wrong line" {
  issued = "issued 1970-01-01T05:00Z"
  expect parse("{issued}\n{issued}\n{sample}") fails BadLine { number: 2, problem: :reissued }
  expect parse("{sample}\n{issued}") fails BadLine { number: 10, problem: :after_end }
  expect problem_with(each("issued", "issued 1970-01-01 05:00Z")) == :issued_form
  at = each("today", "1970-01-01T05:00", "0000-01-01T00:59:59+01:00", "9999-12-31T23:00:00-01:00")
  expect problem_with("issued {at}") == :bad_issue
}

test "a time of issue may have whole seconds, and no fraction other than zero" {
  (at, second) = each(("1970-01-01T00:00:30", 30), ("1969-12-31T23:59:59", -1))
  expect parse("issued {at}{each("", ".0", ",000000000")}Z\n{sample}").issued == second
  expect problem_with("issued {at}{each(".5", ",001", ".000001", ".000000001")}Z") == :bad_issue
}

test "a zone is optional, and may be on any line before the end" {
  expect parse(sample).zone.name == "UTC"
  name = each("UTC", "Europe/London")
  recent = sample.replace("1970", "2026")
  var lines = recent.lines()
  line = "zone {name}  # for the signs"
  lines.insert(each(0..9), line)
  expect parse(lines.join("\n")) == Forecast { ..parse(recent), zone: zone_named(name) }
}

test "a second zone, or an unknown one, is a wrong line" {
  expect parse("zone UTC\nzone UTC\n{sample}") fails BadLine { number: 2, problem: :second_zone }
  expect parse("{sample}\nzone UTC") fails BadLine { number: 10, problem: :after_end }
  expect problem_with(each("zone", "zone Europe London")) == :zone_form
  expect problem_with("zone {each("Europe/Londn", "europe/london", "utc")}") == :unknown_zone
}

test "unless the zone is UTC, tide heights have to be in the UTC years 1980 to 9998" {
  (first, last, is_within) = each(
    ("1979-12-31T23:00-01:00", "9999-01-01T00:59+01:00", true),
    ("1980-01-01T00:59+01:00", "2026-01-01T00:00Z", false),
    ("2026-01-01T00:00Z", "9998-12-31T23:00-01:00", false),
  )
  name = each("UTC", "Etc/UTC", "Europe/London")
  rest = "walkers minutes 5 limit 1\nvehicles minutes 5 limit 1\ntide {first} 1\ntide {last} 1\n"
    + "issued 1970-01-01T00:00Z\nsurge 1970-01-01T00:00Z 9999-06-01T00:00Z 0\n"
  text = each("zone {name}\n{rest}end", "{rest}zone {name}\nend")
  if is_within or name == "UTC" {
    expect parse(text).water.readings.size == 2
  } else {
    expect parse(text) fails BadLine { number: 8, problem: :outside_years }
  }
}

test "a time still needs an offset when there's a zone" {
  expect parse("zone Europe/London\ntide 2026-07-01T08:00 1") fails BadLine {
    number: 2,
    problem: :bad_time,
  }
}

test "a comment can't hide a surge" {
  gap = each("\r", "\u{2028}", "\u{0}\u{0}\u{0}")
  expect problem_with("# Gale{gap}surge 1970-01-01T08:00Z 1970-01-01T09:00Z 0.5") == :hidden_line
  expect problem_with("# Gale \r\r") is none
}

// With a comment on every line, any of them could swallow the next.
fn commented_sample() -> Text { sample.replace("\n", " # Café…\tnote\n") }

fn expect_whole_or_refused(text: Str) {
  whole = parse(commented_sample())
  forecast = parse(text) catch _ { return }
  expect forecast == whole
}

test "whatever ends a line, the next one isn't lost" {
  text = commented_sample()

  // These are all of Unicode's line breaks.
  line_break = each("\n", "\r\n", "\r", "\u{b}", "\u{c}", "\u{85}", "\u{2028}", "\u{2029}")
  for at, byte in text.bytes {
    if byte == '\n' {
      expect_whole_or_refused("{text[..at]}{line_break}{text[at + 1..]}")
    }
  }
}

test "wherever a crash leaves zeros in a forecast, no line is lost" (start: u16, size: u8) {
  var damaged = copy commented_sample().bytes
  from = Int(start) % damaged.size
  for at in from..min(from + size, damaged.size) { damaged[at] = 0 }
  expect_whole_or_refused(damaged.utf8_lossy())
}

test "a height isn't rounded or guessed" {
  height = each("1.2345", "1,5", "1.5m", "nan", "99999999999999999999")
  expect problem_with("tide 1970-01-01T08:00Z {height}") == :bad_height
}

test "a time needs an offset, and has no seconds" {
  at = each("1970-01-01T08:00", "1970-01-02", "1970-01-01T08:00:30Z", "1970-02-30T08:00Z")
  expect problem_with(each("tide {at} 1", "surge {at} 1970-03-01T00:00Z 1")) == :bad_time
}

test "a time that's outside the calendar in UTC is refused" {
  expect problem_with("tide {each("0000-01-01T00:00+01:00", "9999-12-31T23:30-01:00")} 1")
    == :bad_time
}

test "both crossings are needed, and take some time" {
  expect parse("walkers minutes 5 limit 1\nend") fails BadLine { problem: :lacks_crossing, .. }
  expect parse("walkers 5 1") fails BadLine { problem: :crossing_form, .. }
  minutes = each("0", "-5", "1.5", "99999999999999999999")
  expect parse("walkers minutes {minutes} limit 1") fails BadLine { problem: :bad_minutes, .. }
}

test "a damaged forecast doesn't panic" (position: u16, byte: u8) {
  var damaged = copy sample.bytes
  damaged[Int(position) % damaged.size] = byte
  _ = parse(damaged.utf8_lossy()) catch _ { return }
}
