const first_day = time.Date.from_day_number(0)

fn window(first: MinuteOfDay, last: MinuteOfDay) -> Window { Window { first, last } }

// Has a reading each hour from the start of `first_day`, which is low in the given hours.
fn low_in(hours: [Int]) -> Water {
  var water = Water.new()
  for hour in 0..48 {
    height: tides.Metres = if hours.has(hour) { 1.0 } else { 3.0 }
    expect water.add_reading(tides.Reading { at: hour * 60, height })
  }

  water
}

fn windows_for(water: Water, minutes: Int) -> List<Window> {
  safe_windows(water, Crossing { minutes, limit: 2.0 }, first_day)
}

test "a window closes early enough to finish the crossing" {
  water = low_in([2, 3, 4, 14, 15])
  expect windows_for(water, 15) == [window(120, 224), window(840, 884)]
  expect windows_for(water, 119) == [window(120, 120)]
  expect windows_for(water, each(120, Int.max_value())).is_empty()
}

test "a crossing that ends after midnight needs the next day's water" {
  expect windows_for(low_in([23, 24]), 30) == [window(1380, 1409)]
  expect windows_for(low_in([23, 24, 25]), 30) == [window(1380, 1439)]
}

test "a surge of one minute closes every crossing that would meet it" {
  var water = low_in([2, 3, 4])
  expect water.add_surge(tides.Surge { from: 180, until: 181, correction: 1.0 })
  expect windows_for(water, 15) == [window(120, 164), window(181, 224)]
}

test "a table exceeds the safe windows by as little as a minute" {
  safe = [window(10, 20), window(22, 30)]
  expect not exceeds(each([], [window(10, 20)], [window(25, 30), window(11, 12)]), safe)
  expect exceeds([each(window(9, 20), window(22, 31), window(10, 30))], safe)
  expect not exceeds([window(10, 30)], [window(21, 30), window(10, 20)])
}

type Step = Int where 1 <= it <= 70
type Level = Int where -1 <= it <= 2

// The model paints each minute's water level on a chart, and then walks every crossing over it.
test "matches a simple model" (
  tide: List<(Step, Level)>,
  surge: (Step, Step, Level),
  minutes: Step,
) {
  var water = Water.new(), chart = Map<Int, Int>(), at = 1300, previous: Level? = none
  for (step, level) in tide {
    if previous is some(before) and step <= 60 {
      for minute in at..at + step { chart[minute] = max(before, level) }
    }

    (at, previous) = (at + step, level)
    expect water.add_reading(tides.Reading { at, height: tides.Metres.units(level) })
  }

  (from, until) = (1340 + surge.0, 1340 + surge.0 + surge.1)
  expect water.add_surge(tides.Surge { from, until, correction: tides.Metres.units(surge.2) })
  for minute in from..until {
    if edit chart.get(minute) is some(level) { level += surge.2 }
  }

  windows = safe_windows(water, Crossing { minutes, limit: 0.002 }, first_day)
  for departure in 1290..1440 {
    var is_safe = true
    for minute in departure..=departure + minutes {
      if not (chart.get(minute) is some(level) and level < 2) { is_safe = false }
    }

    expect windows.any(each => each.first <= departure <= each.last) == is_safe
  }

  for i in 1..windows.size { expect windows[i - 1].last + 1 < windows[i].first }
}
