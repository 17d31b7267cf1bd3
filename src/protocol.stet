// The lines that a client and the server exchange. README.md describes them.

import codec
import ./layout { Range }

pub const max_line_size = 8192

const name_characters =
  ascii_set_where(c => c is 'a'..='z' | 'A'..='Z' | '0'..='9' | '-' | '_' | '.' | ':')

// What the client calls one of its links, which the summary repeats.
pub type LinkName = Text where 1 <= it.size <= 64 and it.bytes.all(c => name_characters.has(c))

// How many bytes the client can hold, counted from the first one that it's missing.
pub type Buffer = Int where it >= 1

// A SHA-256 digest.
pub type Digest = List<u8> where it.size == 32

// The bytes that a client says it holds, from a file's start.
pub data Prefix { size: Size, digest: Digest }

// The first line on a connection.
pub type Request =
  | get(link: LinkName, buffer: Buffer, path: Text)
  | resume(link: LinkName, buffer: Buffer, prefix: Prefix, path: Text)
  | join(link: LinkName, id: Text)

// What became of the bytes that were sent on one link.
pub data Contribution { link: LinkName, useful: Size, duplicate: Size, unconfirmed: Size }

// `held` is none unless the download was resumed.
pub data Summary { held: Size?, contributions: List<Contribution> }

// Why the server ends a connection without a summary.
pub table Refusal  | reason: Str {
  bad_request      | "bad request"
  bad_confirmation | "bad confirmation"
  bad_buffer       | "bad buffer"
  too_many_links   | "too many links"
  replaced         | "replaced"
  no_such_download | "no such download"
  no_such_file     | "no such file"
  file_changed     | "file changed"
  file_differs     | "file differs"
  unreadable       | "can't read file"
  full             | "server full"
  shutting_down    | "shutting down"
  timed_out        | "timed out"
}

pub fn Refusal.line(self) -> Text { "error {@reason}\n" }

pub fn parse_request(line: [u8]) -> Request? {
  (verb, arguments) = (try line.utf8()).cut(' ')
  (name, rest) = (try arguments).cut(' ')
  link = try LinkName.of(name)
  match verb {
    "get" => {
      (buffer, path) = (try rest).cut(' ')
      :get(link, try parse_buffer(buffer), try path)
    }
    "resume" => {
      (buffer, after_buffer) = (try rest).cut(' ')
      (have, after_have) = (try after_buffer).cut(' ')
      (digest, path) = (try after_have).cut(' ')
      prefix = Prefix {
        size: try have.parse_size_clamped(),  // One that's too large is still past the file's end.
        digest: try Digest.of(try codec.from_hex(digest)),
      }

      :resume(link, try parse_buffer(buffer), prefix, try path)
    }
    "join" => :join(link, try rest)
    else => none
  }
}

fn parse_buffer(digits: [u8]) -> Buffer? { Buffer.of(try digits.parse_digits(10)) }

pub fn progress(checked: Size) -> Text { "checking {checked}\n" }

pub fn greeting(id: Str, file_size: Size) -> Text { "download {id} {file_size}\n" }

pub fn piece_header(range: Range) -> Text { "piece {range.start} {range.size()}\n" }

// Returns the offset in `got OFFSET`.
pub fn parse_confirmation(line: [u8]) -> Int? { (try line.strip_prefix("got ")).parse_digits(10) }

// Whether the input's first line is meant as a change of buffer, even if it's malformed.
pub fn is_buffer_change(input: [u8]) -> Bool {
  input.starts_with("buffer ") or input.starts_with("buffer\n") or input.starts_with("buffer\r\n")
}

// Returns N in `buffer N`.
pub fn parse_buffer_change(line: [u8]) -> Buffer? { parse_buffer(try line.strip_prefix("buffer ")) }

pub fn answers(buffers: [Buffer]) -> Text { buffers.map(buffer => "buffer {buffer}\n").join("") }

pub fn Summary.lines(self) -> Text {
  var text = ""
  if @held is some(held) { text.add("held {held}\n") }
  for each in @contributions {
    text.add("link {each.link} useful {each.useful} duplicate {each.duplicate} ")
    text.add("unconfirmed {each.unconfirmed}\n")
  }

  text + "done\n"
}
