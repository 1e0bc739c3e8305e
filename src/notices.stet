// The upkeep of the hidden closure notice that waits beside each table. withdrawal.stet puts one
// up, and dating.stet dates it once it's up.
import file_details
import io
import ./disk_limits { attempts, max_file_bytes }
import ./saving { save }
import ./timetable { Slot, closure_notice }

// A notice is read before it's relied on, since it goes straight onto a sign.
pub fn is_notice_ready(signs: io.Folder, slot: Slot) -> Bool {
  claim if result {
    any io.Folder.read(_, name, _) returned contents {
      name == slot.notice_name() and contents == closure_notice.bytes
    }
  }

  // A good notice is only given up on if it couldn't be read in three tries.
  claim before io.Folder.read(_, name, _) { name == slot.notice_name() }
  claim every io.Folder.read(_, _, _) returned contents {
    result == (contents == closure_notice.bytes)
  }

  claim io.Folder.read returned _ or io.Folder.read.calls.size == 3

  for _ in 0..attempts {
    contents = signs.read(slot.notice_name(), max_file_bytes) catch _ { continue }
    return contents == closure_notice.bytes
  }

  false
}

// A notice that's already there is durable, since the withdrawal has synced the folder.
pub fn prepare_notice(signs: io.Folder, slot: Slot) {
  claim never uses files except [files.read, clear_notice_name, save]
  claim before save(_, name, _, _) { name == slot.notice_name() }
  claim if succeeds {
    is_notice_ready(_, slot) returned true or any save(_, name, contents, _) returned _ {
      name == slot.notice_name() and contents == closure_notice.bytes
    }
  }

  if is_notice_ready(signs, slot) { return }
  clear_notice_name(signs, slot)
  save_notice(signs, slot)
}

fn save_notice(signs: io.Folder, slot: Slot) {
  // A notice that only its owner may use has no readers to keep, and another user can't copy its
  // permissions.
  is_private =
    file_details.metadata_in(signs, slot.notice_name()) is some(found) and (found.mode & 0o077) == 0
  save(signs, slot.notice_name(), closure_notice, if is_private { :fresh } else { :inherited })
}

// A save only replaces a regular file, so this removes a link, a pipe or an empty folder.
fn clear_notice_name(signs: io.Folder, slot: Slot) {
  // No file is ever lost here, since one that couldn't be read may still be a good notice.
  claim never uses files except [files.read, io.Folder.remove]
  claim before io.Folder.remove(_, name, _) {
    name == slot.notice_name() and any io.Folder.stat(_, examined) returned some(found) {
      examined == name and found.kind != :file
    }
  }

  name = slot.notice_name()
  if signs.stat(name) is some(found) and found.kind != :file { signs.remove(name) }
}

// Gives the notice its table's permissions, and a time that's no older, if the slot has a table.
pub fn match_notice_to_table(signs: io.Folder, slot: Slot) {
  claim never uses files except [files.read, match_permissions, date_notice]

  match_permissions(signs, slot)

  // This is only a precaution, since a closure is dated when it goes up. It mustn't cost a table.
  date_notice(signs, slot) catch _ {}
}

// A rename brings the notice's own permissions, and the next table inherits them. So they have to
// be the table's, or a sign might be able to read neither.
fn match_permissions(signs: io.Folder, slot: Slot) {
  claim never uses files except [files.read, file_details.copy_permissions, io.File.sync, save]
  claim before save(_, name, _, _) { name == slot.notice_name() }

  table = signs.open(slot.file_name()) catch io.Error { reason: :missing, .. } { return }
  copy_permissions(table, signs.open(slot.notice_name())) catch io.Error { reason: :denied, .. } {
    // Only a file's owner may change its permissions.
    save_notice(signs, slot)
    copy_permissions(table, signs.open(slot.notice_name()))
  }
}

fn copy_permissions(table: io.File, notice: io.File) {
  before = permissions(notice)
  if not file_details.copy_permissions(from: table, to: notice) { fail notice.error(:denied) }
  if permissions(notice) != before { notice.sync() }
}

fn permissions(file: io.File) -> (Int, Int, Int) {
  metadata = file_details.metadata_of(file)
  (metadata.mode, metadata.user, metadata.group)
}

// A withdrawal loses the table's time if the run is then killed, and the clock may be behind that.
// So the notice is given it beforehand.
fn date_notice(signs: io.Folder, slot: Slot) {
  claim never uses files except [files.read, file_details.set_metadata]

  table = signs.stat(slot.file_name()) else return
  notice = signs.open(slot.notice_name())
  if notice.stat().modified < table.modified {
    file_details.set_metadata(notice, modified: table.modified)
  }
}
