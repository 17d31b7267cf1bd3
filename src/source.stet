// The file that a link reads its pieces from.
import file_details
import io
import system { FileTime, Stat }
import unix { Metadata }
import ./layout { Range }
import ./protocol { Refusal }

// An editor can put `modified` back, as `cp -p` does, but only the system sets `changed`.
pub data Version { device: Int, inode: Int, size: Int, modified: FileTime, changed: FileTime }

pub type Source {
  file: io.File,
  folder: Path,
  name: Text,
  parent: Stat,  // the folder that the name was in
  pub readonly version: Version,
}

pub spec fn Source.file_name(self) -> Str { @file.name }

// Fails if the served folder can't be read, so that the operator hears of it at the start.
pub fn check_folder(folder: Path) { _ = io.Folder.open_to_read(folder) }

// An io.Folder follows no symbolic link, and no path can lead out of it.
pub fn open(folder: Path, path: Str) -> Source fails Refusal {
  claim before io.Folder.open_to_read(opened) { opened == folder }
  claim never uses files except [
    io.Folder.open_to_read,
    io.Folder.stat,
    io.Folder.open,
    file_details.metadata_of,
  ]

  name = system.decode_file_name(path.bytes)
  {
    served = io.Folder.open_to_read(folder)
    parent = parent_of(served, name) else fail Refusal.no_such_file
    file = served.open(name)
    version = version_of(file_details.metadata_of(file))
    Source { file, folder, name, parent, version }
  } catch io.Error(e) {
    fail refusal_for(e)
  }
}

fn parent_of(served: io.Folder, name: Str) -> Stat? {
  (parent, last) = name.cut_last('/')
  served.stat(if last is none { "" } else { parent })
}

fn version_of(found: Metadata) -> Version {
  claim (result.device, result.inode, result.size) == (found.device, found.inode, found.size)
  claim result.modified == found.modified and result.changed == found.changed

  Version {
    device: found.device,
    inode: found.inode,
    size: found.size,
    modified: found.modified,
    changed: found.changed,
  }
}

// What has become of the name that a file was opened by, in the order that it can happen.
type Standing = in_place | moved | removed

fn Source.standing(self, found: Metadata) -> Standing {
  if found.links == 0 { return :removed }
  if @has_left_its_folder() { :moved } else { :in_place }
}

// Moving a folder leaves its files' change times alone, so it mustn't pass for a move of the file.
// That's only known if the folder is still where it was.
fn Source.has_left_its_folder(self) -> Bool {
  served = io.Folder.open_to_read(@folder)
  if served.stat(@name) is some(named) and named.is_same_file(@file.stat()) { return false }
  parent_of(served, @name) is some(parent) and parent.is_same_file(@parent)
}

// Reads a Source for as long as its contents stay as they were when it was opened.
pub type Reader { pub readonly source: read Source, version: Version, standing: Standing }
  claim @version == Version { ..@source.version, changed: @version.changed }
  claim if @standing is :in_place { @version == @source.version }

pub fn Source.reader(self) -> Reader {
  Reader { source: self, version: @version, standing: :in_place }
}

// The version is compared after the read, so that a change during the read is noticed too.
pub fn Reader.read(edit self, range: Range) -> List<u8> fails Refusal {
  // The bytes are that range's, and the version was still the same once they'd been read.
  claim if succeeds {
    any io.File.read_exact(_, at, size) returned bytes {
      at == range.start and size == range.size() and bytes == result
    }
  }

  claim if succeeds {
    after io.File.read_exact returned _ {
      any file_details.metadata_of returned found { version_of(found) == @version }
    }
  }

  // A new change time is only accepted when the file is found to have lost its name.
  claim (@version == old @version and @standing == old @standing)
    or (Int(@standing) > Int(old @standing)
      and any Source.standing returned found { found == @standing })

  // The file may change between two looks, so all that's judged of it comes from one.
  claim file_details.metadata_of.calls.size <= 1

  // It opens no other file.
  claim never uses files except [
    io.File.read_exact,
    io.File.stat,
    file_details.metadata_of,
    io.Folder.open_to_read,
    io.Folder.stat,
  ]

  {
    bytes = @source.file.read_exact(range.start, range.size()) else fail Refusal.file_changed
    found = file_details.metadata_of(@source.file)
    version = version_of(found)
    if version != @version { @accept_rename(version, @source.standing(found)) }
    bytes
  } catch io.Error(e) {
    // The file is open, so a name is only looked up once its version has changed.
    refusal = refusal_for(e)
    fail if refusal is :no_such_file { Refusal.file_changed } else { refusal }
  }
}

// Moving or removing a file sets `changed` too, though the open file keeps its contents. Each of
// those excuses one new time, so an edit that comes later is still noticed.
fn Reader.accept_rename(edit self, version: Version, standing: Standing) fails Refusal {
  if version != Version { ..@version, changed: version.changed } { fail Refusal.file_changed }
  if Int(standing) <= Int(@standing) { fail Refusal.file_changed }
  @version = version
  @standing = standing
}

fn refusal_for(failure: io.Error) -> Refusal {
  match failure.reason {
    :missing | :denied | :invalid | :link | :is_folder | :not_folder | :not_file => :no_such_file
    else => {
      Log.line("can't read a served file: {failure}")
      :unreadable
    }
  }
}
