// One update of the signs' folder: withdraw what's unsafe, and only then write.
import io
import time
import ./dating { Undated, date_closures }
import ./memory
import ./notices { match_notice_to_table, prepare_notice }
import ./saving { save }
import ./tides { Forecast, Surge, Traveller }
import ./timetable { Slot, Standing, closure_notice }
import ./turn { OutOfTurn }
import ./withdrawal { ForeignTable, Withdrawal, inspect, withdraw_unsafe }
import ./zones { Zone }

// After a failure, `showing` is what the sign has now, or none if it has no file.
pub type WriteOutcome = written | unchanged | failed(cause: io.Error, showing: Standing?)
pub data Write { slot: Slot, outcome: WriteOutcome }
pub data Rezoning { from: Zone, to: Zone }

// What an update has done, which is reported even if it fails. It's printed at the end, so that a
// full or blocked output delays nothing.
pub data Progress {
  withdrawals: List<Withdrawal> = [],
  undated: List<Undated> = [],
  unsaved: io.Error? = none,  // why the time of issue couldn't be remembered
  writes: List<Write> = [],
}

// How an update that succeeds ends. Only one that's in turn is acknowledged, and has remarks.
pub type Conclusion = in_turn(Remarks) | out_of_turn(OutOfTurn)
pub data Remarks { rezonings: List<Rezoning>, unused_surges: List<Surge> }

pub fn Progress.failed_writes(self) -> Int {
  @undated.size
    + @writes.count(write => write.outcome is :failed(_, _))
    + if @unsaved is none { 0 } else { 1 }
}

// Succeeds only if no unsafe table is up, though some tables may not have been written. The caller
// holds the folder's lock.
pub fn update(
  signs: io.Folder,
  forecast: Forecast,
  now: Moment,
  edit progress: Progress,
) -> Conclusion {
  proved require progress == Progress {}

  // These four steps are all that change the folder. Each has claims on what it may change.
  claim never uses files except [
    files.read,
    withdraw_unsafe,
    date_closures,
    memory.remember,
    publish,
  ]

  // **Withdraw first.** Nothing is saved, and no update succeeds, until the withdrawal has.
  claim before publish(_, _, _) { has_withdrawn(forecast) }
  claim before save(_, _, _, _) { has_withdrawn(forecast) }
  claim if succeeds { has_withdrawn(forecast) }

  // Each table that it took down goes into the report, even if the update fails.
  claim any withdraw_unsafe(_, _, _) returned sweep { progress.withdrawals == sweep.withdrawals }

  // **Dating never delays a withdrawal,** and follows every one, even one that has failed.
  claim withdraw_unsafe.calls.size == 1
  claim before date_closures(_, closures, _) {
    any withdraw_unsafe(_, _, _) returned sweep { sweep.closures == closures }
  }

  claim any date_closures(_, _, _) returned undated { progress.undated == undated }

  // **No time of issue keeps an unsafe table up.** Every forecast withdraws, before the folder's
  // time is so much as looked at.
  claim before memory.recall(_) { has_withdrawn(forecast) }
  claim if has_withdrawn(forecast) { memory.recall.calls.size == 1 }

  // **Only a forecast that's in turn publishes,** and it first tries to have its time remembered.
  claim before memory.remember(_, remembered, issued) {
    has_turn(forecast, now) and memory.recall returned remembered and forecast.issued == issued
  }

  claim before publish(_, _, _) {
    has_turn(forecast, now) and (forecast.issued is none or memory.remember called)
  }

  claim if succeeds and forecast.issued is not none and result is :in_turn(_) {
    memory.remember called
  }

  claim (progress.unsaved is not none) == (memory.remember failed _)
  claim if succeeds {
    any memory.recall(_) returned remembered {
      turn.objection(forecast.issued, remembered, now)
        == if result is :out_of_turn(reason) { some(reason) } else { none }
    }
  }

  // **Only safe advice is written.** It's a closure notice or a table from this forecast.
  claim before save(_, name, contents, _) {
    contents == closure_notice.bytes or any slot: Slot {
      name == slot.file_name() and contents == slot.table_text(slot.new_table(forecast)).bytes
    }
  }

  // **No doubt is acknowledged.** After a failed write, its file is looked at again, and passes.
  claim if succeeds { are_failed_writes_safe(forecast) }

  // No other failed write keeps an update from being acknowledged.
  claim if memory.recall returned _ { fails == has_doubt(progress.writes) }

  // **Every day, nearest first.** Each table is tried in its turn, whatever became of the last.
  claim before publish(_, slot, _) {
    writing_order(forecast, forecast.zone.date_at(now)).get(publish.calls.size) == slot
  }

  claim if has_turn(forecast, now) {
    progress.writes.map(write => write.slot) == writing_order(forecast, forecast.zone.date_at(now))
  }

  claim every write in progress.writes { is_true_record(write, forecast) }

  // The remarks have every change of zone, and every unused surge.
  claim if succeeds and result is :in_turn(remarks) {
    remarks.unused_surges == forecast.water.unused_surges()
      and any withdraw_unsafe(_, _, _) returned sweep {
        remarks.rezonings == rezonings(sweep.foreign, forecast)
      }
  }

  today = forecast.zone.date_at(now)
  sweep = withdraw_unsafe(signs, forecast, today)
  progress.withdrawals = sweep.withdrawals

  // The closures are dated even if the withdrawal failed. But an unsafe table may then be up, and
  // nothing may be written until it's down.
  progress.undated = date_closures(signs, sweep.closures, may_write: sweep.failure is none)
  if sweep.failure is some(e) { fail e }

  remembered = memory.recall(signs)
  if turn.objection(forecast.issued, remembered, now) is some(reason) {
    return :out_of_turn(reason)
  }

  if forecast.issued is some(issued) {
    memory.remember(signs, remembered, issued) catch e { progress.unsaved = e }
  }

  var doubt: io.Error? = none
  slots = writing_order(forecast, today)
  for at, slot in slots {
    invariant if doubt is none { are_failed_writes_safe(forecast) }
    invariant (doubt is not none) == has_doubt(progress.writes)
    invariant publish.calls.size == at
    invariant progress.writes.map(write => write.slot) == slots[..at]
    invariant every write in progress.writes { is_true_record(write, forecast) }

    outcome = publish(signs, slot, forecast) catch e {
      // A save can fail after its file is in place, so look at what's there.
      showing = inspect(signs, slot, forecast)?.standing
      if showing == :unsafe { doubt = e }
      :failed(e, showing)
    }

    progress.writes.push(Write { slot, outcome })
  }

  if doubt is some(e) { fail e }
  :in_turn(Remarks {
    rezonings: rezonings(sweep.foreign, forecast),
    unused_surges: forecast.water.unused_surges(),
  })
}

spec fn has_withdrawn(forecast: Forecast) -> Bool {
  any withdraw_unsafe(_, against, _) returned sweep {
    against == forecast and sweep.failure is none
  }
}

spec fn has_turn(forecast: Forecast, now: Moment) -> Bool {
  any memory.recall(_) returned remembered { turn.is_in_turn(forecast.issued, remembered, now) }
}

spec fn are_failed_writes_safe(forecast: Forecast) -> Bool {
  after publish(_, slot, _) failed _ {
    any inspect(_, inspected, against) returned found {
      inspected == slot and against == forecast and found?.standing != :unsafe
    }
  }
}

spec fn has_doubt(writes: [Write]) -> Bool {
  any write in writes { write.outcome is :failed(_, some(:unsafe)) }
}

// The outcome is what `publish` returned, or else its failure and what the sign then showed.
spec fn is_true_record(write: Write, forecast: Forecast) -> Bool {
  if write.outcome is :failed(_, showing) {
    (any publish(_, slot, _) failed _ { slot == write.slot })
      and any inspect(_, slot, against) returned found {
        slot == write.slot and against == forecast and found?.standing == showing
      }
  } else {
    any publish(_, slot, against) returned outcome {
      slot == write.slot and against == forecast and outcome == write.outcome
    }
  }
}

fn writing_order(forecast: Forecast, today: time.Date) -> List<Slot> {
  claim every slot: Slot {
    result.has(slot) == forecast.water.has_reading_on(forecast.zone, slot.day)
  }

  claim timetable.is_nearest_first(result, today)

  days = forecast.water.days(forecast.zone)
  slots = days.flat_map(day => Traveller.all.map(traveller => Slot { day, traveller }))
  prove every slot: Slot { slots.has(slot) == days.has(slot.day) }
  timetable.nearest_first(slots, today)
}

// Each zone that one of the forecast's days had among these tables, in byte order.
fn rezonings(foreign: [ForeignTable], forecast: Forecast) -> List<Rezoning> {
  claim every change: Rezoning {
    result.has(change)
      == (change.to == forecast.zone and any table in foreign {
        table.zone == change.from and forecast.water.has_reading_on(forecast.zone, table.slot.day)
      })
  }

  claim every i in 1..result.size { result[i - 1].from.name < result[i].from.name }

  if foreign.is_empty() { return [] }
  days = Set.of(forecast.water.days(forecast.zone))
  var changes = foreign
    .filter(table => days.has(table.slot.day))
    .map(table => Rezoning { from: table.zone, to: forecast.zone })
  prove every change in changes {
    any table in foreign { table.zone == change.from and days.has(table.slot.day) }
  }

  spec unsorted = changes
  changes.sort_by(change => change.from.name[..])
  changes.dedup()
  prove every change: Rezoning { changes.has(change) == unsorted.has(change) }
  changes
}

fn publish(signs: io.Folder, slot: Slot, forecast: Forecast) -> WriteOutcome {
  // **A notice for every table.** No table is saved until its notice is ready.
  claim before save_table(_, saved, _) { prepare_notice(_, saved) returned _ }
  claim never uses files except [files.read, prepare_notice, match_notice_to_table, save_table]

  // Unless it fails, the sign has the new table.
  claim if succeeds {
    match result {
      :written => any save(_, name, contents, _) returned _ {
        name == slot.file_name() and contents == slot.table_text(slot.new_table(forecast)).bytes
      }
      :unchanged => any inspect(_, inspected, against) returned found {
        inspected == slot and against == forecast and found?.standing == :current
      }
      :failed(_, _) => false
    }
  }

  prepare_notice(signs, slot)
  match_notice_to_table(signs, slot)
  if inspect(signs, slot, forecast)?.standing == :current { return :unchanged }
  save_table(signs, slot, forecast)
  match_notice_to_table(signs, slot)  // There may have been no table to match until now.
  :written
}

// A save replaces the old file in one step, so that stays whole if this fails.
fn save_table(signs: io.Folder, slot: Slot, forecast: Forecast) {
  claim never uses files except [files.read, save]
  claim before save(_, name, _, permissions) {
    name == slot.file_name() and permissions is :inherited
  }

  save(signs, slot.file_name(), slot.table_text(slot.new_table(forecast)))
}
