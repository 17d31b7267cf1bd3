// The file that a link reads its pieces from.
import io
import system
import ./layout { Range }
import ./protocol { Refusal }

pub type Source { file: io.File, pub readonly version: io.Stat }

// Fails if the served folder can't be read, so that the operator hears of it at the start.
pub fn check_folder(folder: Path) { _ = io.Folder.open_to_read(folder) }

// An io.Folder follows no symbolic link, and no path can lead out of it.
pub fn open(folder: Path, path: Str) -> Source fails Refusal {
  {
    file = io.Folder.open_to_read(folder).open(system.decode_file_name(path.bytes))
    version = file.stat()
    Source { file, version }
  } catch e {
    fail refusal_for(e)
  }
}

// The version is compared after the read, so that a change during the read is noticed too.
pub fn Source.read(self, range: Range) -> List<u8> fails Refusal {
  (bytes, version) = (@file.read_exact(range.start, range.size()), @file.stat()) catch e {
    fail refusal_for(e)
  }

  if version != @version { fail Refusal.file_changed }
  bytes else fail Refusal.file_changed
}

fn refusal_for(failure: io.Error) -> Refusal {
  match failure.reason {
    :missing | :denied | :invalid | :link | :is_folder | :not_folder | :not_file => :no_such_file
    else => {
      Log.line("can't read a served file: {failure}")
      :unreadable
    }
  }
}
