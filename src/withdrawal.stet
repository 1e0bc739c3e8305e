// The first half of an update: taking down every unsafe table, with no need for free space.
import io
import system { FileTime }
import time
import ./disk_limits { attempts, max_file_bytes }
import ./notices { is_notice_ready }
import ./tides { Forecast }
import ./timetable { Slot, Standing }
import ./zones { Zone }

// An unsafe table is `closed` by its notice, or else `removed`, or at worst `stuck` where it is.
pub type WithdrawalOutcome = closed | removed | stuck(io.Error)
pub data Withdrawal { slot: Slot, outcome: WithdrawalOutcome }

// A closure notice that's on a sign. It replaced a table in an `earlier` update, or else in this
// one, and that table's modification time is given unless it's `unknown`.
pub type Replaced = earlier | table(FileTime) | unknown(io.Error)
pub data Closure { slot: Slot, replaced: Replaced }

// What a slot's file amounts to. It has a zone if it reads as a table.
pub data Finding { standing: Standing, zone: Zone? = none }

// A table that was found in a zone other than the forecast's.
pub data ForeignTable { slot: Slot, zone: Zone }

// All that one pass over the folder found and did, which is complete even if it has failed.
pub data Sweep {
  withdrawals: List<Withdrawal> = [],
  closures: List<Closure> = [],      // every closure that's now up, for dating
  foreign: List<ForeignTable> = [],  // whether or not they came down
  failure: io.Error? = none,         // none only if every unsafe table is down for good
}

// Returns none if the slot has no file. One that can't be read might say anything, so it's unsafe.
pub fn inspect(signs: io.Folder, slot: Slot, forecast: Forecast) -> Finding? {
  claim if result is some(found) and (found.standing is not :unsafe or found.zone is not none) {
    any io.Folder.read(_, name, _) returned contents {
      name == slot.file_name() and found.describes(contents, slot, forecast)
    }
  }

  claim if result is none { io.Folder.read failed io.Error { reason: :missing, .. } }
  claim before io.Folder.read(_, name, _) { name == slot.file_name() }

  // A safe table is only given up on if it couldn't be read in three tries.
  claim every io.Folder.read(_, _, _) returned contents {
    result is some(found) and found.describes(contents, slot, forecast)
  }

  claim if result?.standing == :unsafe {
    io.Folder.read returned _ or io.Folder.read.calls.size == 3
  }

  for _ in 0..attempts {
    contents = signs.read(slot.file_name(), max_file_bytes) catch e {
      if e.reason is :missing { return none }
      continue
    }

    standing = slot.judge(contents, forecast)
    return Finding { standing, zone: slot.read_table(contents)?.zone }
  }

  Finding { standing: :unsafe }
}

spec fn Finding.describes(self, contents: [u8], slot: Slot, forecast: Forecast) -> Bool {
  @standing == slot.judge(contents, forecast) and @zone == slot.read_table(contents)?.zone
}

// Takes down every unsafe table that it can. A failure is part of the result, since what did come
// down still has to be dated and reported.
pub fn withdraw_unsafe(signs: io.Folder, forecast: Forecast, today: time.Date) -> Sweep {
  // **Nothing is written.** Withdrawing only reads, renames, removes and syncs.
  claim never uses files except [files.read, io.Folder.rename, io.Folder.remove, io.Folder.sync]

  // **Only unsafe tables come down,** and nothing but `take_down` renames or removes a file.
  claim never uses files except [files.read, take_down, io.Folder.sync]
  claim before take_down(_, slot) {
    last inspect(_, inspected, against) returned found
      and inspected == slot
      and against == forecast
      and found?.standing == :unsafe
  }

  // **All of them come down,** and the folder is synced afterward.
  claim if result.failure is none {
    any list_slots(_, _) returned slots {
      every slot in slots { is_cleared(slot, forecast) }
    }
  }

  claim if result.failure is none {
    any io.Folder.sync(_, below) returned _ { below.is_empty() }
  }

  claim before take_down(_, _) { not io.Folder.sync called }

  // Each one is recorded for the report, with what became of it.
  claim result.withdrawals.size == take_down.calls.size
  claim are_all_recorded(result.withdrawals)
  claim are_all_closures(result.closures)

  claim if result.failure is none { are_the_foreign_tables(result.foreign, forecast) }

  slots = list_slots(signs, today) catch e { return Sweep { failure: e } }
  var sweep = Sweep {}
  for at, slot in slots {
    invariant sweep.withdrawals.size == take_down.calls.size
    invariant if sweep.failure is none {
      every done in slots[..at] { is_cleared(done, forecast) }
    }

    found = inspect(signs, slot, forecast) else continue
    if found.zone is some(zone) and zone != forecast.zone {
      sweep.foreign.push(ForeignTable { slot, zone })
    }

    if found.standing == :closed { sweep.closures.push(Closure { slot, replaced: :earlier }) }
    if found.standing != :unsafe { continue }
    replaced = time_of_table(signs, slot)
    outcome = take_down(signs, slot) catch e {
      sweep.failure = e
      :stuck(e)
    }

    sweep.withdrawals.push(Withdrawal { slot, outcome })
    if outcome is :closed { sweep.closures.push(Closure { slot, replaced }) }
  }

  // This is needed even if nothing came down. A run that was killed before its own sync leaves
  // notices that look fine, and that a power cut would turn back into unsafe tables.
  signs.sync() catch e { sweep.failure = e }
  sweep
}

spec fn are_the_foreign_tables(tables: [ForeignTable], forecast: Forecast) -> Bool {
  every table: ForeignTable {
    tables.has(table)
      == (table.zone != forecast.zone and any inspect(_, slot, _) returned found {
        slot == table.slot and found?.zone == table.zone
      })
  }
}

// The slot was found to be safe under this forecast, or its file was taken down.
spec fn is_cleared(slot: Slot, forecast: Forecast) -> Bool {
  (any inspect(_, inspected, against) returned found {
    inspected == slot and against == forecast and found?.standing != :unsafe
  }) or (any take_down(_, taken) returned _ { taken == slot })
}

spec fn are_all_recorded(withdrawals: [Withdrawal]) -> Bool {
  (every take_down(_, slot) returned outcome { withdrawals.has(Withdrawal { slot, outcome }) })
    and every take_down(_, slot) failed _ {
      any withdrawal in withdrawals { withdrawal.slot == slot and withdrawal.outcome is :stuck(_) }
    }
}

spec fn are_all_closures(closures: [Closure]) -> Bool {
  (every inspect(_, slot, _) returned found {
    if found?.standing == :closed { closures.has(Closure { slot, replaced: :earlier }) }
  })
    and every take_down(_, slot) returned outcome {
      if outcome is :closed {
        any closure in closures { closure.slot == slot and closure.replaced is not :earlier }
      }
    }
}

// It has one try and can't fail, since the table has to come down regardless.
fn time_of_table(signs: io.Folder, slot: Slot) -> Replaced {
  found = signs.stat(slot.file_name()) catch e { return :unknown(e) }
  if found is some(table) {
    :table(table.modified)
  } else {
    :unknown(signs.error(slot.file_name(), :missing))
  }
}

// Goes by the folder and not by the forecast, since a day that's no longer forecast isn't safe.
fn list_slots(signs: io.Folder, today: time.Date) -> List<Slot> {
  claim if succeeds {
    any io.Folder.list_names(_, below) returned names {
      below.is_empty() and every name in names {
        if Slot.from_file_name(name) is some(slot) { result.has(slot) }
      }
    }
  }

  timetable.nearest_first(signs.list_names().filter_map(name => Slot.from_file_name(name)), today)
}

// The caller syncs once for all the tables, so that no sign waits on a slow disk for its turn.
fn take_down(signs: io.Folder, slot: Slot) -> WithdrawalOutcome {
  claim if succeeds {
    (any io.Folder.rename(_, from, to, _, _) returned _ {
      from == slot.notice_name() and to == slot.file_name()
    }) or (any io.Folder.remove(_, name, _) returned _ { name == slot.file_name() })
  }

  claim if succeeds {
    result == if io.Folder.rename returned _ { :closed } else { :removed }
  }

  // Nothing else is touched, and the table is only removed if its notice couldn't be put up.
  claim before io.Folder.rename(_, from, to, _, _) {
    from == slot.notice_name() and to == slot.file_name() and is_notice_ready(_, slot) returned true
  }

  claim before io.Folder.remove(_, name, _) {
    name == slot.file_name()
      and (is_notice_ready(_, slot) returned false or io.Folder.rename failed _)
  }

  if is_notice_ready(signs, slot) and put_up_notice(signs, slot) { return :closed }
  signs.remove(slot.file_name(), durable: false)
  :removed
}

fn put_up_notice(signs: io.Folder, slot: Slot) -> Bool {
  for _ in 0..attempts {
    signs.rename(slot.notice_name(), slot.file_name(), durable: false) catch _ { continue }
    return true
  }

  false
}
