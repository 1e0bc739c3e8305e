// causeway FORECAST SIGNS
//
// Withdraws the crossing times in the folder SIGNS that FORECAST makes unsafe, and then publishes
// the new ones.
import cli
import file_details
import io
import system
import ./forecast_file
import ./publisher { Conclusion, Progress }
import ./report
import ./tides { Forecast }

// Withdraws unsafe crossing times, and then publishes new ones.
data Options {
  forecast: cli.FileOrDash,  // the warden's forecast, or - for standard input
  signs: cli.File,           // the folder that the signs read, which has to exist
}

Options is cli.Cli { forecast as "FORECAST", signs as "SIGNS" }

// A run is `refused` if its update can't start, and then nothing has changed.
type Ending = refused(reason: Text) | failed(cause: io.Error) | concluded(Conclusion)

const all_published: u8 = 0
const some_writes_failed: u8 = 1
const not_started: u8 = 2
const maybe_unsafe: u8 = 3
const report_diverted: u8 = 4
const out_of_turn: u8 = 5

// This stands in for `forever`, with which the library logs that it's waiting, and so may block.
const lock_wait = 24h * 365 * 100

claim never uses files except [files.read, publisher.update, io.Folder.open_to_edit, io.Folder.lock]

// **The right update.** There's at most one. It's given the folder that was locked and then still
// had its name, the forecast that was parsed, and the time that the clock gave after that.
claim before publisher.update(signs, forecast, now, _) {
  not publisher.update called
    and (any io.Folder.open_to_edit(_) returned opened { identical(opened, signs) })
    and (last has_name(checked, _) returned true and identical(checked, signs))
    and (last forecast_file.parse returned parsed and parsed == forecast)
    and (last Clock.now returned reading and reading == now)
}

claim before has_name(signs, _) {
  any io.Folder.lock(locked, _, shared) returned _ { identical(locked, signs) and not shared }
}

claim before Clock.now() { has_name returned true }

// **Acknowledgement.** It's only put in words once an update has succeeded in its turn, and with
// the number of writes that failed.
claim before report.acknowledgement(count) { has_succeeded_in_turn(failed_writes: count) }

// The update returned, and its folder then still had the name.
spec fn has_succeeded() -> Bool {
  publisher.update returned _ and after publisher.update(signs, _, _, _) returned _ {
    any has_name(checked, _) returned true { identical(checked, signs) }
  }
}

spec fn was_out_of_turn() -> Bool { publisher.update returned :out_of_turn(_) }

spec fn count_failed_writes(progress: Progress) -> Int {
  progress.undated.size
    + progress.writes.count(write => write.outcome is :failed(_, _))
    + if progress.unsaved is none { 0 } else { 1 }
}

// The update succeeded in its turn, and just this many writes failed.
spec fn has_succeeded_in_turn(failed_writes: Int) -> Bool {
  has_succeeded() and any publisher.update(_, _, _, progress) returned :in_turn(_) {
    failed_writes == count_failed_writes(progress)
  }
}

spec fn has_earned(exit_code: u8) -> Bool {
  match exit_code {
    0 => has_succeeded_in_turn(failed_writes: 0)
    1 => has_succeeded() and not was_out_of_turn() and not has_succeeded_in_turn(failed_writes: 0)
    2 => publisher.update never called
    3 => publisher.update called and not has_succeeded()
    4 => has_succeeded() and io.write_stdout failed _
    5 => has_succeeded() and was_out_of_turn()
    else => false
  }
}

fn main() -> u8 {
  // **Exit codes** mean what README.md says, once the command line has been accepted.
  claim cli.read<Options> failed _ or has_earned(result)

  options = cli.read<Options>("causeway") catch e { return cli.report(e) }
  run(options)
}

fn run(options: Options) -> u8 {
  // **The report** of what the update did is printed, whether or not it succeeded. Its remarks are
  // only printed with an acknowledgement.
  claim publisher.update never called or io.write_stdout called
  claim before io.write_stdout(text) {
    (any publisher.update(_, _, _, progress) returned conclusion {
      if not has_succeeded() {
        text == report.lines(progress).bytes
      } else if conclusion is :in_turn(remarks) {
        text.starts_with(report.lines(progress).bytes + report.remark_lines(remarks).bytes)
      } else {
        text.starts_with(report.lines(progress))
      }
    })
      or (any publisher.update(_, _, _, progress) failed _ { text == report.lines(progress).bytes })
  }

  // If standard output won't take it, all of it goes to standard error.
  claim after io.write_stdout(text) failed _ {
    any io.print_error(again) returned _ { again.bytes == text.trim_end() }
  }

  var progress = Progress {}
  ending = update_under_lock(options, edit progress)
  (last_lines, exit_code) = match ending {
    :refused(reason) =>
      return complain(not_started, "not acknowledged, and nothing was changed: {reason}")
    :failed(_) => ("", maybe_unsafe)
    :concluded(:out_of_turn(reason)) => (report.not_published(reason), out_of_turn)
    :concluded(:in_turn(remarks)) => {
      failed_writes = progress.failed_writes()
      (
        report.remark_lines(remarks) + report.acknowledgement(failed_writes),
        if failed_writes == 0 { all_published } else { some_writes_failed },
      )
    }
  }

  print_report(report.lines(progress) + last_lines) catch e {
    // That unsafe times may be up matters more than where the report went.
    if exit_code != maybe_unsafe {
      return complain(
        report_diverted,
        "the update is over, and its report is above: {e.unquoted()}",
      )
    }

    Log.line("causeway: the report is above: {e}")
  }

  :failed(cause) = ending else return exit_code
  complain(exit_code, "NOT ACKNOWLEDGED, unsafe times may be up: {cause.unquoted()}")
}

// The lock is released before anything is printed, so that a reader who has stopped reading can't
// hold up the next update.
fn update_under_lock(options: Options, edit progress: Progress) -> Ending {
  proved require progress == Progress {}

  // The folder and the forecast are those that the warden named, and all of the forecast is parsed.
  claim before io.Folder.open_to_edit(path) { path == options.signs.path() }
  claim before has_name(_, path) { path == options.signs.path() }
  claim before file_details.open_regular_file(path) { options.forecast.path() == path }
  claim before forecast_file.parse(text) {
    if options.forecast.path() is none {
      last io.read_stdin returned contents and text == contents.utf8_lossy()
    } else {
      any file_details.open_regular_file(_) returned opened {
        any io.File.read_all(file, _) returned contents {
          identical(file, opened) and text == contents.utf8_lossy()
        }
      }
    }
  }

  // Standard input is read before the lock, since a pipe may stall. A file is read after it, so
  // that a run that had to wait can't publish an earlier version.
  claim before io.read_stdin(_) { not io.Folder.lock called }
  claim before file_details.open_regular_file(_) { has_name returned true }

  // Nothing is printed, since any output could block with unsafe times still up.
  claim never uses Console
  claim never uses Stdout
  claim never uses Stderr
  claim never uses Log except [io.Folder.lock]

  (signs, _lock, forecast) = lock_and_read(options) catch e {
    return :refused(match e {
      io.Error(cause) => cause.unquoted()
      forecast_file.BadLine(bad) => "line {bad.number} of the forecast: {bad.problem.message}"
    })
  }

  {
    conclusion = publisher.update(signs, forecast, Clock.now(), edit progress)

    // The lock doesn't stop anyone from moving the folder.
    if not has_name(signs, options.signs.path()) { fail signs.error("", :changed) }
    :concluded(conclusion)
  } catch e {
    :failed(e)
  }
}

// The order of these steps matters, as the claims on `update_under_lock` explain.
fn lock_and_read(options: Options) -> (io.Folder, io.Lock, Forecast) {
  piped = if options.forecast.path() is none { io.read_stdin() } else { [] }
  (signs, lock) = lock_signs(options.signs.path())
  contents = if options.forecast.path() is some(path) {
    file_details.open_regular_file(path).read_all()
  } else {
    piped
  }

  (signs, lock, forecast_file.parse(contents.utf8_lossy()))
}

// Locks the folder that has this name once the wait is over, which may not be the first to have it.
fn lock_signs(path: Path) -> (io.Folder, io.Lock) {
  loop {
    // The folder is never created, or a mistyped name would be acknowledged with the real signs
    // stale.
    signs = io.Folder.open_to_edit(path)
    lock = signs.lock(wait: lock_wait)
    if has_name(signs, path) { return (signs, lock) }
  }
}

fn has_name(signs: io.Folder, path: Path) -> Bool {
  claim if succeeds and result {
    any io.stat(name) returned some(named) {
      name == path and any io.Folder.stat(folder, below) returned some(opened) {
        identical(folder, signs)
          and below.is_empty()
          and (opened.device, opened.inode) == (named.device, named.inode)
      }
    }
  }

  signs.stat() is some(opened) and io.stat(path) is some(named) and opened.is_same_file(named)
}

// Standard output may be a log on the very disk that's full.
fn print_report(text: Str) {
  io.write_stdout(text) catch e {
    io.print_error(text.trim_end())
    fail e
  }
}

fn complain(exit_code: u8, message: Str) -> u8 {
  io.report(exit_code, "causeway: {system.unquoted_line(message)}")
}
