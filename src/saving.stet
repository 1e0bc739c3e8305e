// Puts a whole file in the signs' folder, in place of any that has its name.
import file_changes { PendingFile, SaveOptions }
import io
import system { Overwrite }

// It's like `io.Folder.save`, which refuses to replace a file that this user may not write. Here
// only the folder has a say. By default, the new file has the old one's permissions.
pub fn save(signs: io.Folder, name: Str, contents: [u8], overwrite: Overwrite = :read_only) {
  // **Whole files.** The contents go to a draft, which is synced before it takes the name.
  claim never uses files except [
    files.read,
    file_changes.with_uncommitted_file_in,
    system.OpenFile.write_at,
    PendingFile.commit,
  ]
  claim before file_changes.with_uncommitted_file_in(_, path, _, _) { path == name }
  claim before system.OpenFile.write_at(_, at, bytes) { at == 0 and bytes == contents }
  claim before PendingFile.commit(_) { system.OpenFile.write_at returned _ }
  claim if succeeds { PendingFile.commit returned _ }

  file_changes.with_uncommitted_file_in(
    signs,
    name,
    SaveOptions { mode: 0o666, overwrite },
    draft => {
      draft.file.write_at(0, contents) catch reason { fail signs.error(name, reason) }
      draft.commit()
    },
  )
}
