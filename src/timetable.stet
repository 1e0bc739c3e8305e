// The files that the signs read: their names, their text, and whether one is safe to show.
import time
import ./tides { Forecast, Traveller }
import ./units { minutes_per_day }
import ./windows { MinuteOfDay, Window }
import ./zones { Zone }

// A notice on the disk only counts if it has exactly this text. So after a change to it, the
// notices that were prepared earlier are lost until an update has had room to write them again.
pub const closure_notice: Str = "CAUSEWAY CLOSED\nDo not cross. No safe times are available.\n"

// Each day has one file for walkers, and one for vehicles.
pub data Slot { day: time.Date, traveller: Traveller }

pub fn Slot.file_name(self) -> Text { "{@day}-{@traveller.name}.txt" }

// Returns none for a name that no sign reads.
pub fn Slot.from_file_name(name: Str) -> Slot? {
  claim if result is some(slot) { name == slot.file_name() }

  (day, traveller) = (try name.strip_suffix(".txt")).cut_last('-')
  Slot { day: try time.Date.parse(day), traveller: try Traveller.from_name(try traveller) }
}

// Where the slot's closure notice waits until it's needed. It's in the table's own folder, so that
// the rename can't cross file systems, and needs no new entry in any folder.
pub fn Slot.notice_name(self) -> Text { ".{@day}-{@traveller.name}.notice" }

// The same traveller's slot on the next date, or none at the end of the calendar.
fn Slot.next_day(self) -> Slot? {
  claim every slot: Slot { (result == slot) == slot.follows(self) }

  Slot { ..self, day: try @day.plus_days(1) }
}

spec fn Slot.follows(self, earlier: Slot) -> Bool {
  @traveller == earlier.traveller and @day.day_number() == earlier.day.day_number() + 1
}

// The withdrawal finds every table by its name, and saving a notice can't replace a table or
// another slot's notice.
pub proof fn names_are_distinct(slot: Slot, other: Slot) {
  claim Slot.from_file_name(slot.file_name()) == slot
  claim slot.notice_name() != other.file_name()
  claim if slot.notice_name() == other.notice_name() { slot == other }
}

// Today comes first, and then the days ahead. Nobody can use a day that has passed, so those go
// last, with the latest first.
pub spec fn is_nearest_first(slots: [Slot], today: time.Date) -> Bool {
  every j in 0..slots.size {
    every i in 0..j {
      (earlier, later) = (slots[i].day.day_number(), slots[j].day.day_number())
      if later >= today.day_number() {
        today.day_number() <= earlier <= later
      } else {
        earlier >= later
      }
    }
  }
}

pub fn nearest_first(slots: [Slot], today: time.Date) -> List<Slot> {
  claim is_permutation(result, slots)
  claim is_nearest_first(result, today)

  slots.sorted_by(slot => {
    days_ahead = Int(slot.day.day_number()) - today.day_number()
    (days_ahead < 0, days_ahead.abs())
  })
}

// What a table says: the zone in its title, the times that it offers on its own day, and the first
// window of the next.
pub data Table { zone: Zone, offered: List<Window>, tomorrow: Window? = none }

pub fn Slot.new_table(self, forecast: Forecast) -> Table {
  claim result.zone == forecast.zone and windows.are_ordered_and_apart(result.offered)
  claim every minute in 0..minutes_per_day {
    windows.offers(result.offered, minute)
      == allows_departure(forecast, self, forecast.zone, minute)
  }

  // Nobody is sent into the water by a new table, today or tomorrow.
  claim allows(forecast, self, result)

  offered = @safe_windows(forecast, forecast.zone)
  Table { zone: forecast.zone, offered, tomorrow: @first_window_tomorrow(forecast) }
}

fn Slot.first_window_tomorrow(self, forecast: Forecast) -> Window? {
  next = try @next_day()
  if not forecast.water.has_day(forecast.zone, next.day) { return none }
  next.safe_windows(forecast, forecast.zone).first()
}

// **Tomorrow's first window** is that of the next day's new table. It's missing only if that has no
// window, or the day gets no table.
pub proof fn line_matches_next_table(slot: Slot, forecast: Forecast) {
  claim every next: Slot {
    if next.follows(slot) and forecast.water.has_reading_on(forecast.zone, next.day) {
      slot.new_table(forecast).tomorrow == next.new_table(forecast).offered.first()
    }
  }

  claim if slot.new_table(forecast).tomorrow is not none {
    any next: Slot {
      next.follows(slot) and forecast.water.has_reading_on(forecast.zone, next.day)
    }
  }
}

fn Slot.safe_windows(self, forecast: Forecast, zone: Zone) -> List<Window> {
  claim every minute in 0..minutes_per_day {
    windows.offers(result, minute) == allows_departure(forecast, self, zone, minute)
  }

  windows.safe_windows(forecast.water, forecast.crossing(@traveller), zone, @day)
}

// What a sign says: whose table it is, a line for each window, a warning, and tomorrow's window.
pub spec fn wording(slot: Slot, table: Table) -> [u8] {
  title = "Causeway crossing times for {slot.traveller.name} on {slot.day} ({table.zone.name})\n"
  warning = if table.offered.is_empty() {
    "Do not cross.\n"
  } else {
    "Do not set out at any other time.\n"
  }

  title.bytes
    + table.offered.flat_map(window => advice(window))
    + warning.bytes
    + tomorrow_line(table)
}

spec fn advice(window: Window) -> [u8] {
  "Set out ".bytes + dial(window.first) + " to ".bytes + dial(window.last) + "\n".bytes
}

spec fn tomorrow_line(table: Table) -> [u8] {
  window = table.tomorrow else return []
  "Tomorrow's first window is ".bytes
    + dial(window.first)
    + " to ".bytes
    + dial(window.last)
    + ".\n".bytes
}

// The minute as a 24-hour clock shows it, digit by digit.
spec fn dial(minute: MinuteOfDay) -> [u8] {
  digit = "0123456789".bytes
  [digit[minute / 600], digit[minute / 60 % 10], ':', digit[minute / 10 % 6], digit[minute % 10]]
}

// The crossing's duration is left out, so that the windows are the only advice that can go stale.
pub fn Slot.table_text(self, table: Table) -> Text {
  claim result == wording(self, table)

  var text = "Causeway crossing times for {@traveller.name} on {@day} ({table.zone.name})\n"
  spec title = text
  for at, window in table.offered {
    invariant text == title.bytes + table.offered[..at].flat_map(each => advice(each))

    text.add("Set out {clock(window.first)} to {clock(window.last)}\n")
  }

  text.add(
    if table.offered.is_empty() { "Do not cross.\n" } else { "Do not set out at any other time.\n" }
  )
  if table.tomorrow is some(window) {
    text.add("Tomorrow's first window is {clock(window.first)} to {clock(window.last)}.\n")
  }

  text
}

fn clock(minute: MinuteOfDay) -> Text {
  claim result == dial(minute)

  "{(minute / 60).zero_pad(2)}:{(minute % 60).zero_pad(2)}"
}

// Returns none unless every byte is what would be written for this table in this slot, since
// there's no telling what a sign would make of anything else.
pub fn Slot.read_table(self, contents: [u8]) -> Table? {
  claim if result is some(shown) { contents == @table_text(shown).bytes }

  lines = (try contents.utf8()).lines()
  zone = try read_zone(try lines.first())
  offered = lines.filter_map(line => read_advice(line))
  shown = Table { zone, offered, tomorrow: read_tomorrow_line(try lines.last()) }
  if contents == @table_text(shown).bytes { shown } else { none }
}

fn read_zone(title: Str) -> Zone? {
  (_, name) = (try title.strip_suffix(")")).cut_last('(')
  Zone.named(try name)
}

fn read_advice(line: Str) -> Window? { read_window(try line.strip_prefix("Set out ")) }

fn read_tomorrow_line(line: Str) -> Window? {
  read_window(try (try line.strip_prefix("Tomorrow's first window is ")).strip_suffix("."))
}

fn read_window(times: Str) -> Window? {
  [from, "to", to] = times.words().list() else return none
  (first, last) = (try read_clock(from), try read_clock(to))
  if first <= last { Window { first, last } } else { none }
}

fn read_clock(word: Str) -> MinuteOfDay? {
  at = try time.TimeOfDay.parse(word)
  Int(at.hour) * 60 + at.minute
}

// What a file amounts to under a new forecast. An `outdated` table is safe, but differs from the
// new one. An `empty` one would be outdated, but offers no time on its own day.
pub type Standing = closed | current | outdated | empty | unsafe

pub spec fn allows_departure(forecast: Forecast, slot: Slot, zone: Zone, minute: Int) -> Bool {
  windows.is_safe_time(
    forecast.water,
    if slot.traveller is :walkers { forecast.walkers } else { forecast.vehicles },
    zone,
    slot.day,
    minute,
  )
}

// The forecast allows every time that the table offers, on its own day and on the next.
pub spec fn allows(forecast: Forecast, slot: Slot, shown: Table) -> Bool {
  allows_windows(forecast, slot, shown.zone, shown.offered)
    and if shown.tomorrow is some(window) {
      slot.next_day() is some(next) and allows_windows(forecast, next, shown.zone, [window])
    } else {
      true
    }
}

// They're safe both for those who heed the zone in the table's title, and for those whose watches
// keep the forecast's.
spec fn allows_windows(forecast: Forecast, slot: Slot, titled: Zone, offered: [Window]) -> Bool {
  every minute in 0..minutes_per_day {
    if windows.offers(offered, minute) {
      allows_departure(forecast, slot, titled, minute)
        and allows_departure(forecast, slot, forecast.zone, minute)
    }
  }
}

fn Slot.is_safe_to_offer(self, offered: [Window], titled: Zone, forecast: Forecast) -> Bool {
  claim result == allows_windows(forecast, self, titled, offered)

  not windows.exceeds(offered, @safe_windows(forecast, forecast.zone))
    and (titled == forecast.zone or not windows.exceeds(offered, @safe_windows(forecast, titled)))
}

pub fn Slot.judge(self, contents: [u8], forecast: Forecast) -> Standing {
  // **Unsafe tables.** A file passes if, and only if, it's the closure notice, or a table whose
  // every departure, tomorrow's included, allows the whole crossing by both clocks.
  claim (result is not :unsafe)
    == (contents == closure_notice.bytes
      or (@read_table(contents) is some(shown) and allows(forecast, self, shown)))

  // What the report says of a file is true.
  claim (result is :closed) == (contents == closure_notice.bytes)
  claim if result is :outdated | :empty { @read_table(contents) != @new_table(forecast) }
  claim if result is :outdated {
    @read_table(contents) is some(shown)
      and any minute in 0..minutes_per_day { windows.offers(shown.offered, minute) }
  }

  claim if result is :empty {
    @read_table(contents) is some(shown) and shown.offered.is_empty()
  }

  claim if result is :current { contents == @table_text(@new_table(forecast)).bytes }

  if contents == closure_notice.bytes { return :closed }
  shown = @read_table(contents) else return :unsafe
  if shown == @new_table(forecast) { return :current }
  if not @is_safe_to_offer(shown.offered, shown.zone, forecast) { return :unsafe }
  if shown.tomorrow is some(window) {
    next = @next_day() else return :unsafe
    if not next.is_safe_to_offer([window], shown.zone, forecast) { return :unsafe }
  }

  // A table with a window offers that window's first minute.
  prove if not shown.offered.is_empty() { windows.offers(shown.offered, shown.offered[0].first) }
  if shown.offered.is_empty() { :empty } else { :outdated }
}
