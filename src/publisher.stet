// One update of the signs' folder: withdraw what's unsafe, and only then write.
import io
import time
import ./tides { Forecast, Traveller }
import ./timetable { Slot, Standing, closure_notice }
import ./withdrawal { Withdrawal, inspect, is_notice_ready, withdraw_unsafe }

// After a failure, `showing` is what the sign has now, or none if it has no file.
pub type Outcome = written | unchanged | failed(cause: io.Error, showing: Standing?)
pub data Write { slot: Slot, outcome: Outcome }

// What an update has done. It's printed at the end, so that a full or blocked output delays
// nothing.
pub data Progress { withdrawals: List<Withdrawal> = [], writes: List<Write> = [] }

// Succeeds only if no unsafe table is up, though some tables may not have been written. The caller
// holds the folder's lock.
pub fn update(signs: io.Folder, forecast: Forecast, today: time.Date, edit progress: Progress) {
  // **Withdraw first.** Nothing is written, and no update succeeds, until the withdrawal has.
  claim never uses files except [files.read, withdraw_unsafe, io.Folder.save]
  claim never uses files except [files.read, withdraw_unsafe, publish]
  claim before io.Folder.save(_, _, _, _, _) { has_withdrawn(forecast) }
  claim if succeeds { has_withdrawn(forecast) }

  // **Only safe advice is written.** It's a closure notice or a table from this forecast.
  claim before io.Folder.save(_, name, contents, _, _) {
    contents == closure_notice.bytes or any slot: Slot {
      name == slot.file_name() and contents == slot.table_text(slot.safe_windows(forecast)).bytes
    }
  }

  // **No doubt is acknowledged.** After a failed write, its file is looked at again, and passes.
  claim if succeeds { are_failed_writes_safe(forecast) }

  withdraw_unsafe(signs, forecast, today, edit progress.withdrawals)

  var doubt: io.Error? = none
  for slot in timetable.nearest_first(forecast_slots(forecast), today) {
    invariant if doubt is none { are_failed_writes_safe(forecast) }

    outcome = publish(signs, slot, forecast) catch e {
      // A save can fail after its file is in place, so look at what's there.
      showing = inspect(signs, slot, forecast)
      if showing == :unsafe { doubt = e }
      :failed(e, showing)
    }

    progress.writes.push(Write { slot, outcome })
  }

  if doubt is some(e) { fail e }
}

spec fn has_withdrawn(forecast: Forecast) -> Bool {
  any withdraw_unsafe(_, against, _, _) returned _ { against == forecast }
}

spec fn are_failed_writes_safe(forecast: Forecast) -> Bool {
  after publish(_, slot, _) failed _ {
    any inspect(_, inspected, against) returned showing {
      inspected == slot and against == forecast and showing != :unsafe
    }
  }
}

fn forecast_slots(forecast: Forecast) -> List<Slot> {
  forecast.water.days().flat_map(day => Traveller.all.map(traveller => Slot { day, traveller }))
}

fn publish(signs: io.Folder, slot: Slot, forecast: Forecast) -> Outcome {
  // **A notice for every table.** No table is saved until its notice is ready.
  claim before save_table(_, saved, _) { prepare_notice(_, saved) returned _ }
  claim never uses files except [files.read, prepare_notice, save_table]

  prepare_notice(signs, slot)
  if inspect(signs, slot, forecast) == :current { return :unchanged }
  save_table(signs, slot, forecast)
  :written
}

// A notice that's already there is durable, since the withdrawal has synced the folder.
fn prepare_notice(signs: io.Folder, slot: Slot) {
  claim before io.Folder.save(_, name, _, _, _) { name == slot.notice_name() }
  claim if succeeds {
    is_notice_ready(_, slot) returned true
      or any io.Folder.save(_, name, contents, _, durable) returned _ {
        name == slot.notice_name() and contents == closure_notice.bytes and durable
      }
  }

  if not is_notice_ready(signs, slot) { signs.save(slot.notice_name(), closure_notice) }
}

// A save replaces the old file in one step, so that stays whole if this fails.
fn save_table(signs: io.Folder, slot: Slot, forecast: Forecast) {
  claim before io.Folder.save(_, name, _, _, _) { name == slot.file_name() }

  signs.save(slot.file_name(), slot.table_text(slot.safe_windows(forecast)))
}
