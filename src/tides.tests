import ./helpers

fn water_with(readings: [(Minute, Metres)], surges: [Surge] = []) -> Water {
  var water = Water.new()
  for (at, height) in readings { expect water.add_reading(Reading { at, height }) }
  for surge in surges { expect water.add_surge(surge) }
  water
}

fn dry_minutes(water: Water, limit: Metres) -> List<Int> {
  var dry = List<Int>()
  for minute in -100..200 {
    if water.is_below(limit, minute) { dry.push(minute) }
  }

  dry
}

test "between two readings the water counts as the higher one, and the limit itself is too high" {
  water = water_with([(0, 2.0), (2, 1.0), (4, 1.999), (6, 2.5)])
  expect dry_minutes(water, 2.0) == [2, 3]
  expect dry_minutes(water, 2.001) == [0, 1, 2, 3]
}

test "water that isn't forecast is never dry" {
  expect dry_minutes(Water.new(), 9.0).is_empty()
  expect dry_minutes(water_with([(0, 1.0)]), 9.0).is_empty()
  expect dry_minutes(water_with([(0, 1.0), (60, 1.0)]), 9.0).size == 60
  expect dry_minutes(water_with([(0, 1.0), (61, 1.0)]), 9.0).is_empty()
}

test "a surge raises or lowers the water for just its own minutes" {
  rise = Surge { from: 1, until: 3, correction: 0.5 }
  fall = Surge { from: 3, until: 4, correction: -0.5 }
  water = water_with([(0, 1.5), (6, 1.5)], [rise, fall])
  expect dry_minutes(water, 2.0) == [0, 3, 4, 5]
  expect dry_minutes(water, 1.5) == [3]
}

test "the water is unknown from the height before a missing one to the height after it" {
  water = water_with([(0, 1.0), (2, 1.0), (4, each(-20.0, -99.0)), (6, 1.0), (8, -19.999)])
  expect dry_minutes(water, 2.0) == [0, 1, 6, 7]
}

test "a missing height still gives its day tables, and a surge something to meet" {
  water = water_with([(0, 1.0), (1440, -99.0)], [Surge { from: 5, until: 9, correction: 0.1 }])
  expect water.days(Zone.utc()).size == 2 and water.unused_surges().is_empty()
}

test "the largest heights don't overflow" {
  most = Metres.units(Int.max_value())
  water = water_with([(0, most), (6, most)], [Surge { from: 0, until: 6, correction: most }])
  expect dry_minutes(water, most).is_empty()
}

test "readings and surges that are out of order are refused" {
  var water = water_with([(5, 1.0)], [Surge { from: 0, until: 5, correction: 0.1 }])
  expect not water.add_reading(Reading { at: each(4, 5), height: 1.0 })
  expect not water.add_surge(Surge { from: 4, until: 9, correction: 0.1 })
}

test "a surge is unused if it ends by the first reading, or begins at the last or later" {
  surges = [(0, 10), (10, 11), (19, 20), (20, 30)].map(((from, until)) => Surge {
    from,
    until,
    correction: 0.1,
  })

  expect water_with([(10, 1.0), (20, 1.0)], surges).unused_surges() == [surges[0], surges[3]]
  expect water_with([(9, 1.0), (21, 1.0)], surges).unused_surges().is_empty()
  expect water_with([(5, 1.0)], surges).unused_surges() == surges[1..]
  expect water_with([], surges).unused_surges() == surges
}

test "only days with a reading are forecast" {
  water = water_with([(-1, 1.0), (0, 1.0), (1439, 1.0), (3 * 1440, 1.0)])
  expect water.days(Zone.utc()).map(day => "{day}") == ["1969-12-31", "1970-01-01", "1970-01-04"]
}

// In 2010 the clocks in St John's went back from 00:01 on 7 November to 23:01 on the 6th.
test "asking about one day agrees with the list of days" {
  zone = helpers.zone_named(each("UTC", "America/St_Johns"))
  day = time.Date.of(2010, 11, 7) else panic("the date exists")
  at = day.day_number() * 1440 + each(-1, 0, 149, 150, 151, 209, 210, 1439, 1440, 1649, 1650)
  water = water_with([(at - 3 * 1440, 1.0), (at, 1.0), (at + 3 * 1440, 1.0)])
  expect water.has_day(zone, day) == water.days(zone).has(day)
}

test "every minute has a date" (at: Minute) {
  expect water_with([(at, 1.0)]).days(Zone.utc()).size == 1
}
