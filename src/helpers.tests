// Forecasts and files that several modules' tests share.
import io
import time
import ./forecast_file
import ./tides
import ./timetable { Slot, Table, closure_notice }
import ./windows { Window }
import ./zones { Zone }

pub fn zone_named(name: Str) -> Zone { Zone.named(name) else panic("IANA has this zone") }

// A day in March 2027. A test's clock starts on the 1st.
pub fn march(day: Int) -> time.Date { time.Date.of(2027, 3, day) else panic("March has 31 days") }

pub fn walkers(day: Int) -> Slot { Slot { day: march(day), traveller: :walkers } }

pub fn vehicles(day: Int) -> Slot { Slot { day: march(day), traveller: :vehicles } }

pub fn walkers_on(date: Str) -> Slot { Slot { day: date_named(date), traveller: :walkers } }

pub fn vehicles_on(date: Str) -> Slot { Slot { day: date_named(date), traveller: :vehicles } }

pub fn date_named(date: Str) -> time.Date {
  time.Date.parse(date) else panic("the date is well formed")
}

// On each day the tide is at 1 m from 10:00 to 13:00, and `surge` is added from noon. So walkers
// may set out from 10:00 to 11:59, and vehicles to 12:44. A surge of 0.5 m shortens only the
// walkers' window, to 10:59, and one of 1 m also shortens the vehicles', to 11:44.
pub fn forecast_text(days: [(Int, Str)]) -> Text {
  var text = "walkers minutes 60 limit 1.5\nvehicles minutes 15 limit 2\n"
  for (day, surge) in days {
    for hour in 10..=13 { text.add("tide {march(day)}T{hour}:00Z 1\n") }
    text.add("surge {march(day)}T12:00Z {march(day)}T13:00Z {surge}\n")
  }

  text + "end\n"
}

pub fn forecast_for(days: [(Int, Str)]) -> tides.Forecast {
  forecast_file.parse(forecast_text(days)) catch _ { panic("the sample is well formed") }
}

pub fn in_utc(offered: [Window]) -> Table { Table { zone: Zone.utc(), offered } }

// A table's text, spelt out without the program's help. A window is written "10:00 to 10:59".
fn table_with(slot: Slot, zone: Str, windows: [Str], tomorrow: Str?) -> Text {
  "Causeway crossing times for {slot.traveller.name} on {slot.day} ({zone})\n"
    + windows.map(window => "Set out {window}\n").join("")
    + (if windows.is_empty() { "Do not cross.\n" } else { "Do not set out at any other time.\n" })
    + if tomorrow is some(window) { "Tomorrow's first window is {window}.\n" } else { "" }
}

// The table whose one window runs from 10:00 to `last`. So may tomorrow's first, to `tomorrow`.
pub fn table_until(slot: Slot, last: Str, tomorrow: Str? = none) -> Text {
  window: Text? = tomorrow.map(end => "10:00 to {end}")
  table_with(slot, "UTC", ["10:00 to {last}"], window)
}

// The rest use the folder `signs`, on a test's fake disk or on its simulated machine.

// Puts up a table by hand, with its notice.
pub fn put_up(slot: Slot, zone: Str, windows: [Str], tomorrow: Str? = none) {
  {
    io.make_folders("signs")
    io.save("signs/.{slot.day}-{slot.traveller.name}.notice", closure_notice)
    io.save("signs/{slot.day}-{slot.traveller.name}.txt", table_with(slot, zone, windows, tomorrow))
  } catch e {
    panic("{e}")
  }
}

// What the slot's sign shows, or none if it has no file.
pub fn shown(slot: Slot) -> Text? { contents_of(slot.file_name()) }

pub fn hidden_notice(slot: Slot) -> Text? { contents_of(slot.notice_name()) }

pub fn modified(slot: Slot) -> Moment {
  found = io.stat("signs/{slot.file_name()}") catch e { panic("{e}") }
  (found else panic("the sign has a file")).modified.moment()
}

fn contents_of(name: Str) -> Text? {
  contents = io.Folder.open_to_read("signs").read(name) catch e {
    if e.reason is :missing { return none }
    panic("{e}")
  }

  contents.utf8_lossy()
}
