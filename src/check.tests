import io
import random
import system { FakeDisk }

with Fs, Disk, FileInfo, FileControl = FakeDisk.new()

fn noise(size: Size) -> List<u8> {
  var rng = random.new(1)
  List.filled_by(size, _ => u8(rng.below(256)))
}

fn prefix_of(bytes: [u8]) -> Prefix {
  Prefix { size: bytes.size, digest: copy sha256.sha256(bytes)[..] }
}

fn is_match(contents: [u8], prefix: Prefix) -> Bool {
  io.make_folders("files")
  io.save("files/map", contents)
  file = source.open("files", "map")
  var reader = file.reader()
  matches(edit reader, prefix, _ => {})
}

test "a file matches until one of the held bytes differs, wherever the chunks end" {
  size = each(0, 1, chunk_size - 1, chunk_size, chunk_size + 1, 2 * chunk_size + 1)
  var contents = noise(size + each(0, 1))
  prefix = prefix_of(contents[..size])
  expect is_match(contents, prefix)
  if contents.size > size { contents[size] ^= 1 }
  expect is_match(contents, prefix)
  if size == 0 { return }
  contents[each(0, size - 1)] ^= 1
  expect not is_match(contents, prefix)
}

test "a file that's too short differs, even with its own digest" {
  prefix = Prefix { ..prefix_of("old"), size: each(4, Size.largest()) }
  expect not is_match("old", prefix)
}

test "a disk that fails isn't taken for a file that differs" {
  Disk.read_at.answer_next(:failed(:other))
  expect is_match("old", prefix_of("old")) fails :unreadable
}
