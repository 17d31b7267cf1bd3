import system { FakeDisk }
import tasks

with Fs, Disk, FileInfo, FileControl = FakeDisk.new()

const whole = Range { start: 0, end: 3 }

fn open_map() -> Source {
  io.make_folders("files")
  io.save("files/map", "old")
  _ = tasks.sleep(1s)
  open("files", "map")
}

// Overwrites the file in place, and leaves its size and modification time as they were.
fn edit_secretly(file: io.File) {
  _ = tasks.sleep(1s)
  before = file.stat()
  file.write_at(0, "new")
  file_details.set_metadata(file, modified: before.modified)
  expect file.stat() == before
}

fn open_to_edit() -> io.File { io.Folder.open_to_edit("files").open_to_write("map") }

type Rename = replace | move_aside | remove

fn rename(how: Rename) {
  match how {
    :replace => {
      io.save("files/draft", "new")
      io.rename("files/draft", "files/map")
    }
    :move_aside => {
      io.rename("files/map", "files/backup")
      io.save("files/map", "new")
    }
    :remove => io.remove("files/map")
  }
}

test "an edit is noticed though it keeps the size and the modification time" {
  source = open_map()
  var reader = source.reader()
  expect reader.read(whole) == "old".bytes
  edit_secretly(open_to_edit())
  expect reader.read(whole) fails :file_changed
  expect open("files", "map").version != source.version
}

test "a file that loses its name is read to the end, but a later edit is noticed" {
  source = open_map()
  var reader = source.reader()
  writer = open_to_edit()
  rename(each(Rename.all))
  expect reader.read(whole) == "old".bytes
  edit_secretly(writer)
  expect reader.read(whole) fails :file_changed
}

test "moving the file's folder doesn't excuse a later edit" {
  source = open_map()
  var reader = source.reader()
  writer = open_to_edit()
  io.rename("files", "archive")
  io.make_folders("files")
  expect reader.read(whole) == "old".bytes
  edit_secretly(writer)
  expect reader.read(whole) fails :file_changed
}

test "a rename doesn't excuse an edit that shows" {
  source = open_map()
  var reader = source.reader()
  open_to_edit().write_at(0, "new")
  rename(each(Rename.all))
  expect reader.read(whole) fails :file_changed
}

test "a file can be moved aside and then removed, as some editors do when they save" {
  source = open_map()
  var reader = source.reader()
  rename(:move_aside)
  expect reader.read(whole) == "old".bytes
  _ = tasks.sleep(1s)
  io.remove("files/backup")
  expect reader.read(whole) == "old".bytes
}

test "a change of permissions counts as an edit, since it could hide one" {
  source = open_map()
  var reader = source.reader()
  file_details.chmod("files/map", 0o640)
  expect reader.read(whole) fails :file_changed
}

test "a disk that fails gives no bytes" {
  source = open_map()
  var reader = source.reader()
  Disk.read_at.answer_next(:failed(:other))
  expect reader.read(whole) fails :unreadable
}
