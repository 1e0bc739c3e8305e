// Puts a whole file in the signs' folder, in place of any that has its name.
import file_changes { PendingFile, SaveOptions }
import io
import system { FileTime, Overwrite }
import unix { FileControl }

// It's like `io.Folder.save`, which refuses to replace a file that this user may not write. Here
// only the folder has a say. By default, the new file has the old one's permissions. It never looks
// older than the old one.
pub fn save(signs: io.Folder, name: Str, contents: [u8], overwrite: Overwrite = :read_only) {
  // **Whole files.** The contents go to a draft, which is synced before it takes the name.
  claim never uses files except [
    files.read,
    file_changes.with_uncommitted_file_in,
    system.OpenFile.write_at,
    FileControl.set_times_in,
    PendingFile.commit,
  ]
  claim before file_changes.with_uncommitted_file_in(_, path, _, _) { path == name }
  claim before system.OpenFile.write_at(_, at, bytes) { at == 0 and bytes == contents }
  claim before PendingFile.commit(_) { system.OpenFile.write_at returned _ }
  claim if succeeds { PendingFile.commit returned _ }

  file_changes.with_uncommitted_file_in(
    signs,
    name,
    SaveOptions { mode: 0o666, overwrite },
    draft => {
      fill(draft, contents) catch reason { fail signs.error(name, reason) }
      draft.commit()
    },
  )
}

fn fill(draft: PendingFile, contents: [u8]) {
  draft.file.write_at(0, contents)

  // The old file may be ahead of the clock, and a sign may only fetch a newer one.
  replaced = draft.replaces else return
  written = match Disk.stat_file(draft.file) {
    :ok(found) => found.modified
    :failed(reason) => fail reason
  }

  if written >= replaced.modified { return }
  time = just_after(replaced.modified)
  if FileControl.set_times_in(draft.file, "", time, time) is :failed(reason) { fail reason }
}

pub fn just_after(time: FileTime) -> FileTime {
  claim result >= time

  max(time, FileTime.of(time.moment() + 1ms))
}
