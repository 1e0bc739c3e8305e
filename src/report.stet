// Tells the warden what an update did, with a line for each file.
import ./publisher { Progress, Write }
import ./timetable { Slot }
import ./withdrawal { Withdrawal }

pub fn lines(progress: Progress) -> Text {
  // **Nothing goes untold.** Each withdrawal and each write has its line.
  claim every withdrawal in progress.withdrawals { result.contains(withdrawal_line(withdrawal)) }
  claim every write in progress.writes { result.contains(write_line(write)) }

  (progress.withdrawals.map(withdrawal_line) + progress.writes.map(write_line)).join("")
}

pub fn acknowledgement(failed_writes: Int) -> Text {
  "acknowledged: no unsafe times are published"
    + if failed_writes == 0 {
      "\n"
    } else {
      ", but {failed_writes.with_noun("write", "writes")} failed\n"
    }
}

// How the line for a withdrawal begins, as README.md gives it.
spec fn withdrawal_heading(withdrawal: Withdrawal) -> [u8] {
  verdict = match withdrawal.outcome {
    :closed => "withdrew  "
    :removed => "removed   "
    :stuck(_) => "UNSAFE    "
  }

  verdict.bytes + withdrawal.slot.file_name().bytes
}

fn withdrawal_line(withdrawal: Withdrawal) -> Text {
  claim result.starts_with(withdrawal_heading(withdrawal))

  match withdrawal.outcome {
    :closed => line("withdrew", withdrawal.slot)
    :removed => line("removed", withdrawal.slot, ", as its closure notice couldn't be used")
    :stuck(cause) => line("UNSAFE", withdrawal.slot, " couldn't be withdrawn: {cause.unquoted()}")
  }
}

// How the line for a write begins, as README.md gives it.
spec fn write_heading(write: Write) -> [u8] {
  verdict = match write.outcome {
    :written => "published "
    :unchanged => "unchanged "
    :failed(_, none | some(:closed | :empty)) => "closed    "
    :failed(_, some(:outdated | :current)) => "kept      "
    :failed(_, some(:unsafe)) => "UNSAFE    "
  }

  verdict.bytes + write.slot.file_name().bytes
}

fn write_line(write: Write) -> Text {
  claim result.starts_with(write_heading(write))

  match write.outcome {
    :written => line("published", write.slot)
    :unchanged => line("unchanged", write.slot)
    :failed(cause, showing) => {
      (verdict, state) = match showing {
        none => ("closed", "has no file")
        some(:closed) => ("closed", "shows its closure notice")
        some(:empty) => ("closed", "shows an older table that offers no times")
        some(:outdated) => ("kept", "shows an older table that is still safe")
        some(:current) => ("kept", "shows the right times, but a write failed")
        some(:unsafe) => ("UNSAFE", "can't be confirmed as safe")
      }

      line(verdict, write.slot, " {state}: {cause.unquoted()}")
    }
  }
}

fn line(verdict: Str, slot: Slot, detail: Str = "") -> Text {
  "{verdict.pad_end(9)} {slot.file_name()}{detail}\n"
}
