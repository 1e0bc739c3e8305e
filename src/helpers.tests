// Forecasts and files that several modules' tests share.
import time
import ./forecast_file
import ./tides
import ./timetable { Slot, Table }
import ./windows { Window }
import ./zones { Zone }

pub fn zone_named(name: Str) -> Zone { Zone.named(name) else panic("IANA has this zone") }

// A day in March 2027. A test's clock starts on the 1st.
pub fn march(day: Int) -> time.Date { time.Date.of(2027, 3, day) else panic("March has 31 days") }

pub fn walkers(day: Int) -> Slot { Slot { day: march(day), traveller: :walkers } }

pub fn vehicles(day: Int) -> Slot { Slot { day: march(day), traveller: :vehicles } }

// On each day the tide is at 1 m from 10:00 to 13:00, and `surge` is added from noon. So walkers
// may set out from 10:00 to 11:59, and vehicles to 12:44. A surge of 0.5 m shortens only the
// walkers' window, to 10:59, and one of 1 m also shortens the vehicles', to 11:44.
pub fn forecast_text(days: [(Int, Str)]) -> Text {
  var text = "walkers minutes 60 limit 1.5\nvehicles minutes 15 limit 2\n"
  for (day, surge) in days {
    for hour in 10..=13 { text.add("tide {march(day)}T{hour}:00Z 1\n") }
    text.add("surge {march(day)}T12:00Z {march(day)}T13:00Z {surge}\n")
  }

  text + "end\n"
}

pub fn forecast_for(days: [(Int, Str)]) -> tides.Forecast {
  forecast_file.parse(forecast_text(days)) catch _ { panic("the sample is well formed") }
}

pub fn in_utc(offered: [Window]) -> Table { Table { zone: Zone.utc(), offered } }

// The table whose one window runs from 10:00 to `last`. So may tomorrow's first, to `tomorrow`.
pub fn table_until(slot: Slot, last: Str, tomorrow: Str? = none) -> Text {
  "Causeway crossing times for {slot.traveller.name} on {slot.day} (UTC)\n"
    + "Set out 10:00 to {last}\nDo not set out at any other time.\n"
    + if tomorrow is some(end) { "Tomorrow's first window is 10:00 to {end}.\n" } else { "" }
}
