import system { FakeDisk }
import tasks
import ./edits { edit_secretly }

with Fs, Disk, FileInfo, FileControl = FakeDisk.new()

const whole = Range { start: 0, end: 3 }

fn open_map() -> Source {
  io.make_folders("files")
  io.save("files/map", "old")
  _ = tasks.sleep(1s)
  open("files", "map")
}

fn open_to_edit() -> io.File { io.Folder.open_to_edit("files").open_to_write("map") }

type Rename = replace | move_aside | remove

fn rename(how: Rename) {
  match how {
    :replace => {
      io.save("files/draft", "new")
      io.rename("files/draft", "files/map")
    }
    :move_aside => {
      io.rename("files/map", "files/backup")
      io.save("files/map", "new")
    }
    :remove => io.remove("files/map")
  }
}

test "an edit is noticed though it keeps the size and the modification time" {
  source = open_map()
  var reader = source.reader()
  expect reader.read(whole) == "old".bytes
  edit_secretly(open_to_edit())
  expect reader.read(whole) fails :file_changed
  expect open("files", "map").version != source.version
}

test "a file that loses its name is read to the end, but a later edit is noticed" {
  source = open_map()
  var reader = source.reader()
  writer = open_to_edit()
  rename(each(Rename.all))
  expect reader.read(whole) == "old".bytes
  edit_secretly(writer)
  expect reader.read(whole) fails :file_changed
}

test "moving the file's folder doesn't excuse a later edit" {
  source = open_map()
  var reader = source.reader()
  writer = open_to_edit()
  io.rename("files", "archive")
  io.make_folders("files")
  expect reader.read(whole) == "old".bytes
  edit_secretly(writer)
  expect reader.read(whole) fails :file_changed
}

test "a rename doesn't excuse an edit that shows" {
  source = open_map()
  var reader = source.reader()
  open_to_edit().write_at(0, "new")
  rename(each(Rename.all))
  expect reader.read(whole) fails :file_changed
}

test "a file can be moved aside and then removed, as some editors do when they save" {
  source = open_map()
  var reader = source.reader()
  rename(:move_aside)
  expect reader.read(whole) == "old".bytes
  _ = tasks.sleep(1s)
  io.remove("files/backup")
  expect reader.read(whole) == "old".bytes
}

test "a file that's moved aside can be removed in the middle of a read" {
  source = open_map()
  var reader = source.reader()
  rename(:move_aside)
  moved = file_details.metadata_of(source.file)
  _ = tasks.sleep(1s)
  io.remove("files/backup")

  // The read's first look at the file comes before the removal, and any other comes after it.
  FileInfo.stat_of.answer_next(:ok(moved))
  expect reader.read(whole) == "old".bytes
  expect reader.read(whole) == "old".bytes
}

type Event = read | edit_secretly | move_file | remove_file | move_its_folder | move_served_folder

// Where the served file is now.
data Whereabouts { served: Text = "files", folder: Text = "maps", name: Text? = "map" }

// A folder that's moved has an empty one put in its place if `is_replaced` is set.
fn Whereabouts.apply(edit self, event: Event, is_replaced: Bool) {
  here = io.Folder.open_to_edit(".")
  path = "{@served}/{@folder}"
  match event {
    :move_file | :remove_file => {
      name = @name else return
      @name = if event is :move_file { name + "~" } else { none }
      match @name {
        some(new) => here.rename("{path}/{name}", "{path}/{new}")
        none => here.remove("{path}/{name}")
      }
    }
    :move_its_folder => {
      here.rename(path, path + "~")
      @folder += "~"
    }
    :move_served_folder => {
      here.rename(@served, @served + "~")
      @served += "~"
    }
    :read | :edit_secretly => {}
  }

  if is_replaced { here.make_folders(path) }
}

test "whatever is moved or edited, a read gives the first version or says that it changed" (
  events: [Event; 6],
  is_replaced: Bool,
) {
  io.make_folders("files/maps")
  io.save("files/maps/map", "old")
  source = open("files", "maps/map")
  writer = io.Folder.open_to_edit("files").open_to_write("maps/map")
  var reader = source.reader(), file = Whereabouts {}
  var is_touched = false, is_edited = false, is_just_renamed = false
  for event in events[..] + [Event.read] {
    _ = tasks.sleep(1s)
    name = copy file.name
    file.apply(event, is_replaced)
    if file.name != name { (is_touched, is_just_renamed) = (true, true) }
    if event is :edit_secretly {
      edit_secretly(writer)
      (is_touched, is_edited) = (true, true)
    }

    if event is not :read { continue }

    // An edit that's hidden behind a move or a removal is missed, as README.md warns.
    if is_edited and is_just_renamed { return }
    is_just_renamed = false
    bytes = reader.read(whole) catch refusal {
      expect is_touched and refusal is :file_changed
      return
    }

    expect bytes == "old".bytes
  }
}

test "a change of permissions counts as an edit, since it could hide one" {
  source = open_map()
  var reader = source.reader()
  file_details.chmod("files/map", 0o640)
  expect reader.read(whole) fails :file_changed
}

test "a disk that fails gives no bytes" {
  source = open_map()
  var reader = source.reader()
  Disk.read_at.answer_next(:failed(:other))
  expect reader.read(whole) fails :unreadable
}
