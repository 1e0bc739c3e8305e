// Puts a whole file in the signs' folder, in place of any that has its name.
import file_changes { PendingFile, SaveOptions }
import io
import system { FileTime }
import unix { FileControl }

// Whether a saved file gets its permissions from the file that it replaces, or from the umask.
pub type Permissions = inherited | fresh

// It's like `io.Folder.save`, which refuses to replace a file that this user may not write. Here
// only the folder has a say. The new file never looks older than the old one.
pub fn save(signs: io.Folder, name: Str, contents: [u8], permissions: Permissions = :inherited) {
  // **Whole files.** The contents go to a draft, which is synced before it takes the name.
  claim never uses files except [
    files.read,
    file_changes.with_uncommitted_file_in,
    system.OpenFile.write_at,
    FileControl.set_times_in,
    PendingFile.commit,
  ]
  claim before file_changes.with_uncommitted_file_in(_, path, options, _) {
    path == name and if permissions is :inherited { options.overwrite is :read_only }
  }

  claim before system.OpenFile.write_at(_, at, bytes) { at == 0 and bytes == contents }
  claim before PendingFile.commit(_) { system.OpenFile.write_at returned _ }
  claim if succeeds { PendingFile.commit returned _ }

  // The library's names say what may be replaced. Both allow a read-only file, and only the first
  // keeps its permissions.
  overwrite: system.Overwrite = match permissions {
    :inherited => :read_only
    :fresh => :any_file
  }

  file_changes.with_uncommitted_file_in(
    signs,
    name,
    SaveOptions { mode: 0o666, overwrite },
    draft => {
      fill(draft, contents) catch reason { fail signs.error(name, reason) }
      draft.commit()
    },
  )
}

fn fill(draft: PendingFile, contents: [u8]) {
  draft.file.write_at(0, contents)

  // The old file may be ahead of the clock, and a sign may only fetch a newer one.
  replaced = draft.replaces else return
  written = match Disk.stat_file(draft.file) {
    :ok(found) => found.modified
    :failed(reason) => fail reason
  }

  if written >= replaced.modified { return }
  time = later_by(replaced.modified, 1ms)
  if FileControl.set_times_in(draft.file, "", time, time) is :failed(reason) { fail reason }
}

// A file's time may be beyond the last Moment, and is then left as it is.
pub fn later_by(time: FileTime, step: Duration) -> FileTime {
  claim result >= time

  max(time, FileTime.of(time.moment() + step))
}
