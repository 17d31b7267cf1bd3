// Compares what a client holds with the start of a file.
import sha256 { Sha256 }
import ./layout { Range }
import ./protocol { Prefix, Refusal }
import ./source { Reader }

const chunk_size = 64 << 10

// Only returns if the file starts with `held`. Send the rest from the same reader, which remembers
// the renames that it has excused. A new one would excuse them again, and so could miss an edit.
pub fn compare(edit reader: Reader, held: Prefix) {
  if held.size > reader.source.version.size { fail Refusal.file_differs }
  var hash = Sha256(), checked: Size = 0
  while checked < held.size {
    range = Range { start: checked, end: min(checked + chunk_size, held.size) }
    hash.add(reader.read(range))
    checked = range.end
  }

  if hash.digest() != held.digest { fail Refusal.file_differs }
}
