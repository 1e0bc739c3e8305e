// Runs of generated forecasts, whose tables and reports are compared with those of ../model.tests.
import random
import server/scenarios { read_file, run_command }
import ../main { set_free_bytes, with_tool }
import ../model { Place, Sign, Weather }
import ../timetable { closure_notice }

// What the model expects a sign's file to be. A table has the place in its title, and the minutes
// that it offers on its own day and in its line about tomorrow. A closure notice has none of those.
data Display {
  text: Text,
  titled: Place? = none,
  offered: List<Int> = [],
  tomorrow: List<Int> = [],
}

fn new_table(sign: Sign, weather: Weather) -> Display {
  offered = weather.safe_departures(sign, weather.place)
  tomorrow = weather.first_window(sign.next())
  text = sign.table_for(weather.place, offered, tomorrow)
  Display { text, titled: weather.place, offered, tomorrow }
}

fn heading(line: Str) -> Text { line.words().list().first_items(2).join(" ") }

test "a run of updates, some on a full disk, agrees with a plain model" (seed: u64) with scenarios {
  with_tool(() => {
    var rng = random.new(seed), displays = Map<Text, Display>(), remembered: Int? = none
    places = model.places[..each(1, model.places.size)]
    stamps: List<Int?> = [none, -60, -1, 0, 1, 2, 59, 60, 545 * 60 - 1, 545 * 60, 560 * 60]
    times: List<Int?> = if each(false, true) { stamps } else { [none] }
    for _ in 0..4 {
      issued = times[rng.below(times.size)]
      place = places[rng.below(places.size)]
      weather = Weather(edit rng, midnight: [0, 0, 0, 1440][rng.below(4)], issued, place)
      refusal = weather.refusal(remembered)
      if refusal is none { remembered = issued }
      has_room = rng.below(2) == 0
      set_free_bytes(if has_room { 1_000_000 } else { rng.below(300) })
      result = run_command("- signs", input: weather.text)

      var withdrawals = List<Text>(), writes = List<Text>(), rezoned = Set<Text>()
      for sign in model.all_signs() {
        name = sign.name()
        if displays.get(name) is some(display) and display.titled is some(titled) {
          if titled != place and weather.days.has(sign.day) {
            rezoned.add("rezoned   from {titled.zone} to {place.zone}")
          }

          if weather.forbids(sign, titled, display.offered)
              or weather.forbids(sign.next(), titled, display.tomorrow) {
            displays[name] = Display { text: closure_notice }
            withdrawals.push("withdrew {name}")
          }
        }

        if refusal is none and weather.days.has(sign.day) {
          // The model doesn't count bytes, so it takes the report's word for which writes fitted.
          if not has_room
              and result.stdout.lines()
                .any(line => line.contains(name) and line.ends_with("the disk is full")) {
            is_closed = displays.get(name)?.offered.is_empty() else true
            writes.push("{if is_closed { "closed" } else { "kept" }} {name}")
          } else {
            table = new_table(sign, weather)
            is_same = displays.get(name)?.text == table.text
            writes.push("{if is_same { "unchanged" } else { "published" }} {name}")
            displays[name] = table
          }
        }

        expect read_file("signs/{name}") == displays.get(name)?.text
      }

      headings = result.stdout.lines().map(line => heading(line))
      if refusal is some(line) {
        expect result.stdout.lines()[withdrawals.size..] == [line]
        expect result.exit_code == 5
      } else {
        remarks = rezoned.keys().sorted() + weather.unused
        expect headings[withdrawals.size..]
          == writes + remarks.map(line => heading(line)) + ["acknowledged: no"]
        expect result.stdout.contains("{remarks.map(line => line + "\n").join("")}ack")
        expect result.exit_code == if result.stdout.contains("the disk is full") { 1 } else { 0 }
      }

      // Tables come down nearest day first too, but a day's two may do so in either order.
      expect headings[..withdrawals.size].sorted() == withdrawals.sorted()
      for i, line in withdrawals { expect headings[i].cut_last('-').0 == line.cut_last('-').0 }

      scenarios.power_loss()
    }
  })
}
