// How the signs' folder remembers the latest time of issue.
//
// The time is the name of an empty file, so a rename moves it on in one step, and writes no data.
// That file has a folder to itself, since a new name among the tables could need another block.
import file_details
import io
import ./units { IssueTime }

const folder_name = ".issued"

// A bare number is in minutes, as it is in the folders from before times had seconds.
fn file_name(issued: IssueTime) -> Text {
  if issued % 60 == 0 { "{issued / 60}" } else { "{issued}s" }
}

fn path(issued: IssueTime) -> Text { "{folder_name}/{file_name(issued)}" }

fn time_in(name: Str) -> IssueTime? {
  claim every issued: IssueTime { (result == issued) == (name == file_name(issued)) }

  seconds = if name.strip_suffix("s") is some(digits) {
    try digits.to_int()
  } else {
    try (try name.to_int()).checked_mul(60)
  }

  issued = try IssueTime.of(seconds)
  if name == file_name(issued) { issued } else { none }
}

// Fails if it can't tell, since to take that for none would let an older forecast through.
pub fn recall(signs: io.Folder) -> IssueTime? {
  claim before io.Folder.stat(_, name) { name == folder_name }
  claim before io.Folder.list_names(_, name) { name == folder_name }
  claim if succeeds {
    (result is none and any io.Folder.stat(_, _) returned found { found?.kind != :folder })
      or any io.Folder.list_names(_, _) returned names { is_latest_in(names, result) }
  }

  if signs.stat(folder_name)?.kind != :folder { return none }
  signs.list_names(folder_name).filter_map(time_in).max()
}

spec fn is_latest_in(names: [Text], latest: IssueTime?) -> Bool {
  (if latest is some(issued) { names.has(file_name(issued)) }) and every issued: IssueTime {
    if names.has(file_name(issued)) { latest is some(found) and issued <= found }
  }
}

// `remembered` is what `recall` gave under the same lock.
pub fn remember(signs: io.Folder, remembered: IssueTime?, issued: IssueTime) {
  // **It never goes back.**
  proved require if remembered is some(earlier) { earlier <= issued }

  // **Moving on needs no free space.** It's one rename, and nothing is created.
  claim never uses files except [files.read, start, io.Folder.rename, io.Folder.sync]
  claim before start(_, _) { remembered is none }
  claim before io.Folder.rename(_, from, to, _, _) {
    remembered is some(earlier) and from == path(earlier) and to == path(issued)
  }

  // Unless it fails, a file has the new time as its name, and its folder was then synced.
  claim if succeeds { io.Folder.sync(_, folder_name) returned _ }
  claim before io.Folder.sync(_, _) {
    remembered == issued
      or io.Folder.rename returned _
      or any io.Folder.open_to_write(_, name, create, _, _) returned _ {
        name == path(issued) and create
      }
  }

  match remembered {
    none => start(signs, issued)
    some(earlier) => if earlier != issued {
      signs.rename(path(earlier), path(issued), durable: false)
    }
  }

  // This is needed even for an equal time, which a killed run may have left unsynced.
  signs.sync(folder_name)
}

fn start(signs: io.Folder, issued: IssueTime) {
  claim never uses files except [
    files.read,
    io.Folder.make_folders,
    file_details.copy_permissions,
    io.Folder.open_to_write,
  ]
  claim before io.Folder.make_folders(_, name, _, durable) { name == folder_name and durable }
  claim before io.Folder.open_to_write(_, name, _, _, _) { name == path(issued) }

  signs.make_folders(folder_name)

  // Whoever may update the signs should be able to move the time on. If their group can't be
  // copied, or another user made the folder, the time is still better remembered than not.
  folder = signs.subfolder(folder_name)
  _ = file_details.copy_permissions(
    from: signs,
    to: folder,
  ) catch io.Error { reason: :denied, .. } {
    false
  }

  _ = signs.open_to_write(path(issued), durable: false)
}
