// Compares what a client holds with the start of a file.
import sha256 { Sha256 }
import ./layout { Range }
import ./protocol { Prefix, Refusal }
import ./source { Reader }

const chunk_size = 64 << 10

// Only returns if the file starts with `held`. Send the rest from the same reader, which remembers
// the renames that it has excused. A new one would excuse them again, and so could miss an edit.
// After each chunk, `on_progress` gets the bytes checked so far, and may fail to end the check.
pub fn compare<E>(edit reader: Reader, held: Prefix, on_progress: fn(Size) fails E) {
  if held.size > reader.source.version.size { fail Refusal.file_differs }
  var hash = Sha256(), checked: Size = 0
  while checked < held.size {
    range = Range { start: checked, end: min(checked + chunk_size, held.size) }
    hash.add(reader.read(range))
    checked = range.end
    on_progress(checked)
  }

  if hash.digest() != held.digest { fail Refusal.file_differs }
}
