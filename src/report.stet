// Tells the warden what an update did, with a line for each file.
import io
import time
import ./dating { Undated }
import ./publisher { Progress, Remarks, Rezoning, Write }
import ./tides { Surge }
import ./timetable { Slot }
import ./turn { OutOfTurn }
import ./units { Second }
import ./withdrawal { Withdrawal }

pub fn lines(progress: Progress) -> Text {
  // **Nothing goes untold.** Each withdrawal, failure and write has a line.
  claim every withdrawal in progress.withdrawals { result.contains(withdrawal_line(withdrawal)) }
  claim every closure in progress.undated { result.contains(undated_line(closure)) }
  claim every write in progress.writes { result.contains(write_line(write)) }
  claim if progress.unsaved is some(cause) { result.contains(unsaved_line(cause)) }

  var all = progress.withdrawals.map(withdrawal_line) + progress.undated.map(undated_line)
  if progress.unsaved is some(cause) { all.push(unsaved_line(cause)) }
  (all + progress.writes.map(write_line)).join("")
}

pub fn remark_lines(remarks: Remarks) -> Text {
  // Each change of zone and each unused surge has a line.
  claim every change in remarks.rezonings { result.contains(rezoned_line(change)) }
  claim every surge in remarks.unused_surges { result.contains(unused_line(surge)) }

  (remarks.rezonings.map(rezoned_line) + remarks.unused_surges.map(unused_line)).join("")
}

pub fn acknowledgement(failed_writes: Int) -> Text {
  "acknowledged: no unsafe times are published"
    + if failed_writes == 0 {
      "\n"
    } else {
      ", but {failed_writes.with_noun("write", "writes")} failed\n"
    }
}

pub fn not_published(reason: OutOfTurn) -> Text {
  match reason {
    :superseded(by) => "not published: the signs follow a forecast issued {utc(by)}\n"
    :ahead_of_clock => "not published: the time of issue is ahead of the clock\n"
  }
}

// How the line for a withdrawal begins, as README.md gives it.
spec fn withdrawal_heading(withdrawal: Withdrawal) -> [u8] {
  verdict = match withdrawal.outcome {
    :closed => "withdrew  "
    :removed => "removed   "
    :stuck(_) => "UNSAFE    "
  }

  verdict.bytes + withdrawal.slot.file_name().bytes
}

fn withdrawal_line(withdrawal: Withdrawal) -> Text {
  claim result.starts_with(withdrawal_heading(withdrawal))

  match withdrawal.outcome {
    :closed => line("withdrew", withdrawal.slot)
    :removed => line("removed", withdrawal.slot, ", as its closure notice couldn't be used")
    :stuck(cause) => line("UNSAFE", withdrawal.slot, " couldn't be withdrawn: {cause.unquoted()}")
  }
}

fn undated_line(closure: Undated) -> Text {
  line(
    "undated",
    closure.slot,
    " may look older than the table that it replaced: {closure.cause.unquoted()}",
  )
}

fn unsaved_line(cause: io.Error) -> Text {
  "unsaved   the time of issue, so an older forecast could replace this one: {cause.unquoted()}\n"
}

// How the line for a write begins, as README.md gives it.
spec fn write_heading(write: Write) -> [u8] {
  verdict = match write.outcome {
    :written => "published "
    :unchanged => "unchanged "
    :failed(_, none | some(:closed | :empty)) => "closed    "
    :failed(_, some(:outdated | :current)) => "kept      "
    :failed(_, some(:unsafe)) => "UNSAFE    "
  }

  verdict.bytes + write.slot.file_name().bytes
}

fn write_line(write: Write) -> Text {
  claim result.starts_with(write_heading(write))

  match write.outcome {
    :written => line("published", write.slot)
    :unchanged => line("unchanged", write.slot)
    :failed(cause, showing) => {
      (verdict, state) = match showing {
        none => ("closed", "has no file")
        some(:closed) => ("closed", "shows its closure notice")
        some(:empty) => ("closed", "shows an older table that offers no times")
        some(:outdated) => ("kept", "shows an older table that is still safe")
        some(:current) => ("kept", "shows the right times, but a write failed")
        some(:unsafe) => ("UNSAFE", "can't be confirmed as safe")
      }

      line(verdict, write.slot, " {state}: {cause.unquoted()}")
    }
  }
}

fn rezoned_line(change: Rezoning) -> Text {
  "rezoned   from {change.from.name} to {change.to.name}\n"
}

fn unused_line(surge: Surge) -> Text {
  (from, until) = (utc(surge.from * 60), utc(surge.until * 60))
  "unused    surge {from} {until} is outside the tide heights\n"
}

fn line(verdict: Str, slot: Slot, detail: Str = "") -> Text {
  "{verdict.pad_end(9)} {slot.file_name()}{detail}\n"
}

fn utc(second: Second) -> Text {
  "{time.format(Moment.from_seconds(second)).trim_suffix(".000Z").trim_suffix(":00")}Z"
}
