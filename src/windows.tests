import ./helpers { zone_named }

const first_day = time.Date.from_day_number(0)

fn window(first: MinuteOfDay, last: MinuteOfDay) -> Window { Window { first, last } }

// Has a reading each hour from the start of `first_day`, which is low in the given hours.
fn low_in(hours: [Int]) -> Water {
  var water = Water.new()
  for hour in 0..48 {
    height: tides.Metres = if hours.has(hour) { 1.0 } else { 3.0 }
    expect water.add_reading(tides.Reading { at: hour * 60, height })
  }

  water
}

fn windows_for(water: Water, minutes: Int) -> List<Window> {
  safe_windows(water, Crossing { minutes, limit: 2.0 }, Zone.utc(), first_day)
}

test "a window closes early enough to finish the crossing" {
  water = low_in([2, 3, 4, 14, 15])
  expect windows_for(water, 15) == [window(120, 224), window(840, 884)]
  expect windows_for(water, 119) == [window(120, 120)]
  expect windows_for(water, each(120, Int.max_value())).is_empty()
}

test "a crossing that ends after midnight needs the next day's water" {
  expect windows_for(low_in([23, 24]), 30) == [window(1380, 1409)]
  expect windows_for(low_in([23, 24, 25]), 30) == [window(1380, 1439)]
}

test "a surge of one minute closes every crossing that would meet it" {
  var water = low_in([2, 3, 4])
  expect water.add_surge(tides.Surge { from: 180, until: 181, correction: 1.0 })
  expect windows_for(water, 15) == [window(120, 164), window(181, 224)]
}

// The windows for a crossing of ten minutes, when the water is low for days around the date,
// except in the one minute that begins at `flood`, in UTC.
fn local_windows(name: Str, date: Str, flood: Str) -> Text {
  day = time.Date.parse(date) else panic("the date is well formed")
  from = (time.parse("{flood}:00Z") else panic("the time is well formed")).seconds() / 60
  var water = Water.new()
  for hour in -24..48 {
    expect water.add_reading(tides.Reading { at: day.day_number() * 1440 + hour * 60, height: 1.0 })
  }

  expect water.add_surge(tides.Surge { from, until: from + 1, correction: 1.0 })
  offered = safe_windows(water, Crossing { minutes: 10, limit: 2.0 }, zone_named(name), day)
  offered.map(each => "{dial(each.first)}-{dial(each.last)}").join(" ")
}

fn dial(minute: Int) -> Text { (minute / 60 * 100 + minute % 60).zero_pad(4) }

test "a time that's skipped isn't offered, and a crossing over it takes its real minutes" {
  expect local_windows("Europe/London", "2026-03-29", "2026-03-01T00:00") == "0000-0059 0200-2359"
  expect local_windows("Europe/London", "2026-03-29", "2026-03-29T01:05") == "0000-0054 0206-2359"
  expect local_windows("Australia/Lord_Howe", "2026-10-04", "2026-10-03T15:30")
    == "0000-0149 0231-2359"
  expect local_windows("America/Sao_Paulo", "2018-11-04", "2018-11-04T02:59") == "0100-2359"
  expect local_windows("Pacific/Apia", "2011-12-30", "2011-12-01T00:00") == ""
}

test "a time that happens twice is offered only if it's safe both times" {
  expect local_windows("Europe/London", "2026-10-25", "2026-10-25T{each("00", "01")}:20")
    == "0000-0109 0121-2359"
  expect local_windows("Europe/London", "2026-10-25", "2026-10-25T01:05")
    == "0000-0059 0106-0154 0200-2359"
  expect local_windows("Australia/Lord_Howe", "2026-04-05", "2026-04-04T{each("14:45", "15:15")}")
    == "0000-0134 0146-2359"
}

test "clocks that go back across midnight repeat times on both dates" {
  flood = "2010-11-07T{each("02", "03")}:30"
  expect local_windows("America/St_Johns", "2010-11-06", flood) == "0000-2349"
  expect local_windows("America/St_Johns", "2010-11-07", flood) == "0001-2359"
}

test "if an offset has seconds, all of the clock's minute has to be safe" {
  expect local_windows("Africa/Monrovia", "1971-06-01", "1971-06-01T12:44") == "0000-1148 1201-2359"
}

test "a table exceeds the safe windows by as little as a minute" {
  safe = [window(10, 20), window(22, 30)]
  expect not exceeds(each([], [window(10, 20)], [window(25, 30), window(11, 12)]), safe)
  expect exceeds([each(window(9, 20), window(22, 31), window(10, 30))], safe)
  expect not exceeds([window(10, 30)], [window(21, 30), window(10, 20)])
}

type Step = Int where 1 <= it <= 70
type Level = Int where -1 <= it <= 2

// The model paints each minute's water level on a chart, and then walks every crossing over it.
test "matches a simple model" (
  tide: List<(Step, Level)>,
  surge: (Step, Step, Level),
  minutes: Step,
) {
  var water = Water.new(), chart = Map<Int, Int>(), at = 1300, previous: Level? = none
  for (step, level) in tide {
    if previous is some(before) and step <= 60 {
      for minute in at..at + step { chart[minute] = max(before, level) }
    }

    (at, previous) = (at + step, level)
    expect water.add_reading(tides.Reading { at, height: tides.Metres.units(level) })
  }

  (from, until) = (1340 + surge.0, 1340 + surge.0 + surge.1)
  expect water.add_surge(tides.Surge { from, until, correction: tides.Metres.units(surge.2) })
  for minute in from..until {
    if edit chart.get(minute) is some(level) { level += surge.2 }
  }

  windows = safe_windows(water, Crossing { minutes, limit: 0.002 }, Zone.utc(), first_day)
  for departure in 1290..1440 {
    var is_safe = true
    for minute in departure..=departure + minutes {
      if not (chart.get(minute) is some(level) and level < 2) { is_safe = false }
    }

    expect windows.any(each => each.first <= departure <= each.last) == is_safe
  }

  for i in 1..windows.size { expect windows[i - 1].last + 1 < windows[i].first }
}
