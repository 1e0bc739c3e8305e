// Gives closures the time at which they went up. A rename brings the notice's own time, which is
// older than the table's, and a sign that only fetches newer files would keep the table.
import file_details
import io
import system { FileTime }
import ./saving { later_by, save }
import ./timetable { Slot, closure_notice }
import ./withdrawal { Closure }

// How far ahead of the clock a closure is dated. `is_dated` relies on this being longer than it
// takes to set the time. If a run is held up for longer, the next one just dates the closure again.
const head_start = 1ms

pub data Undated { slot: Slot, cause: io.Error }

// Returns the closures that couldn't be dated, which stay up. Another user's can only be dated by
// writing a copy, which isn't done unless `may_write`.
pub fn date_closures(signs: io.Folder, closures: [Closure], may_write: Bool) -> List<Undated> {
  claim never uses files except [files.read, set_time, save, io.Folder.sync_all]
  claim before save(_, name, contents, _) {
    may_write
      and contents == closure_notice.bytes
      and any closure in closures { name == closure.slot.file_name() }
  }

  // **None is passed over.** Each was dated already, is dated now, or is reported.
  claim every closure in closures { is_settled(closure, result) }

  var undated = List<Undated>(), dated = List<Slot>()
  for closure in closures {
    {
      if closure.replaced is :earlier and is_dated(signs, closure.slot) { continue }
      date(signs, closure, may_write)
      dated.push(closure.slot)
    } catch cause {
      undated.push(Undated { slot: closure.slot, cause })
    }
  }

  signs.sync_all(dated.map(slot => slot.file_name())) catch cause {
    for slot in dated { undated.push(Undated { slot, cause }) }
  }

  undated
}

spec fn is_settled(closure: Closure, undated: [Undated]) -> Bool {
  (closure.replaced is :earlier and is_dated(_, closure.slot) returned true)
    or (closure.replaced is not :unknown(_)
      and any set_time(_, dated) returned _ { dated == closure })
    or any failure in undated { failure.slot == closure.slot }
}

// Besides its modification time, a file has a change time, which the kernel sets to the clock
// whenever the file is written, renamed or given a time. So the modification time is only the later
// of the two if it was set ahead of the clock, as `set_time` does by `head_start`. That marks a
// closure as dated without any record, which a full disk or a kill could lose.
fn is_dated(signs: io.Folder, slot: Slot) -> Bool {
  file_details.metadata_in(signs, slot.file_name()) is some(found)
    and found.modified > found.changed
}

fn date(signs: io.Folder, closure: Closure, may_write: Bool) {
  set_time(signs, closure) catch e {
    if not (may_write and e.reason is :denied) { fail e }

    // Only a file's owner may set its time, so another user's closure is replaced by a copy.
    save(signs, closure.slot.file_name(), closure_notice)
    set_time(signs, closure)
  }

  // If the table's time couldn't be read, the clock was the best guess, and is worth having set.
  // But the table may have been ahead of the clock, so the closure is still reported as undated.
  if closure.replaced is :unknown(cause) { fail cause }
}

fn set_time(signs: io.Folder, closure: Closure) {
  // **No earlier** than the clock, or than the table that it replaced.
  claim never uses files except [files.read, file_details.set_metadata]
  claim before io.Folder.open(_, name) { name == closure.slot.file_name() }
  claim if succeeds {
    any file_details.set_metadata(_, _, _, modified, _, _, _) returned _ {
      modified is some(time)
        and (any Clock.now() returned now { time >= FileTime.of(now) })
        and if closure.replaced is :table(table) { time >= table } else { true }
    }
  }

  file = signs.open(closure.slot.file_name())
  found = file_details.metadata_of(file)
  var latest = max(found.modified, found.changed)
  if closure.replaced is :table(table) { latest = max(latest, table) }
  latest = max(latest, FileTime.of(Clock.now()))
  file_details.set_metadata(file, modified: later_by(latest, head_start))
}
