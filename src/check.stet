// Compares what a client holds with the start of a file.
import io
import sha256 { Sha256, sha256_of }
import ./layout { Range }
import ./protocol { Prefix }
import ./source { Reader }

const chunk_size = 64 << 10

// Whether the file starts with `prefix`. After each chunk, `on_progress` gets the bytes checked so
// far, and may fail to end the check.
//
// Send the rest from the same reader, which remembers the renames that it has excused. A new one
// would excuse them again, and so could miss an edit.
pub fn matches<E>(edit reader: Reader, prefix: Prefix, on_progress: fn(Size) fails E) -> Bool {
  // Whatever the file holds, the answer depends on its first bytes and on nothing else.
  claim every contents: List<u8> {
    if succeeds
        and io.holds(reader.source.file_name(), contents)
        and contents.size == reader.source.version.size {
      result
        == (prefix.size <= contents.size and sha256_of(contents[..prefix.size]) == prefix.digest)
    }
  }

  // It makes no change to the file, which would leave that claim with nothing to say.
  claim never uses files except [source.Reader.read]
  claim reader.source.version == (old reader).source.version

  if prefix.size > reader.source.version.size { return false }
  var hash = Sha256(), checked: Size = 0
  spec var hashed = List<u8>()
  while checked < prefix.size {
    invariant checked <= prefix.size and hashed.size == checked and hash.has_input(hashed)
    invariant every contents: List<u8> {
      if io.holds(reader.source.file_name(), contents) {
        checked <= contents.size and hashed == contents[..checked]
      }
    }

    range = Range { start: checked, end: min(checked + chunk_size, prefix.size) }
    bytes = reader.read(range)
    hash.add(bytes)
    spec hashed = hashed + bytes
    checked = range.end
    on_progress(checked)
  }

  hash.digest() == prefix.digest
}
