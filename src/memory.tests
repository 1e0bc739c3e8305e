import system { FakeDisk }

with Fs, Disk, FileInfo, FileControl = FakeDisk.new()

fn recalled() -> IssueTime? { recall(io.Folder.open_or_create("signs")) }

fn move_on(issued: IssueTime) {
  remember(io.Folder.open_or_create("signs"), recalled(), issued)
}

test "any time is remembered through a power cut" (issued: IssueTime) {
  expect recalled() is none
  move_on(issued)
  Disk.restart(each(0..3))
  expect recalled() == issued
}

test "moving on needs no free space, and leaves one file" {
  move_on(-10)
  Fs.free_bytes = 0
  for issued in [-9, 0, 9, 9, 60, 120, 121] {
    move_on(issued)
    Disk.restart(0)
    expect recalled() == issued
  }

  expect io.list_names("signs/.issued") == ["121s"]
}

test "a time from before there were seconds still holds, and moves on with no free space" {
  io.make_folders("signs/.issued")
  io.save("signs/.issued/29989860", "")
  Fs.free_bytes = 0
  expect recalled() == 29_989_860 * 60
  issued = 29_989_860 * 60 + each(0, 1, 60)
  move_on(issued)
  expect recalled() == issued and io.list_names("signs/.issued").size == 1
}

test "a power cut while moving on leaves the old time or the new" {
  move_on(1)
  Disk.power_loss_after = each(0..3)
  move_on(2) catch _ {}
  Disk.restart(each(0..10))
  expect recalled() is some(1 | 2)
}

test "whichever step failed, running it again makes the time durable" {
  io.make_folders("signs")
  if each(false, true) { move_on(1) }
  Fs.failing_changes = [each(0..8)]
  move_on(2) catch _ {}
  Fs.failing_changes = []
  move_on(2)
  Disk.restart(each(0..10))
  expect recalled() == 2
}

test "of several times the latest counts, and other names don't" {
  io.make_folders("signs/.issued")
  for name in ["9", "10", "599s", "011", "+12", "13.bak", "99999999999", "0601s", "602ss"] {
    io.save("signs/.issued/{name}", "")
  }

  expect recalled() == 600
}

test "a time that can't be read isn't taken for none" {
  move_on(1)
  Fs.denied = ["signs/.issued"]
  expect recalled() fails io.Error { reason: :denied, .. }
}

test "whoever may update the signs may move the time on" {
  io.make_folders("signs")
  file_details.chown("signs", 1001, 50)
  file_details.chmod("signs", 0o775)
  Fs.default_umask = 0o077
  move_on(1)
  Disk.restart(each(0..3))
  folder = file_details.metadata_of(io.Folder.open_to_read("signs/.issued"))
  expect (folder.mode & 0o777, folder.user, folder.group) == (0o775, 1001, 50)
}

test "a time is remembered even if the signs' group can't be copied" {
  io.make_folders("signs")
  file_details.chown("signs", 1001, 50)
  file_details.chmod("signs", 0o750)
  (Fs.user, Fs.group) = (1001, 60)
  move_on(1)
  expect recalled() == 1
}

test "a time is remembered on a disk that has no permissions" {
  Fs.fixed_mode = 0o700
  move_on(1)
  move_on(2)
  expect recalled() == 2
}
