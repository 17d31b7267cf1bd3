// These tests run the real main on a simulated network, disk and clock.
import codec
import sha256
import tasks
import server/scenarios { checkpoint, close, send_sigterm, start, wait, write_bytes, write_file }

const alphabet = "abcdefghijklmnopqrstuvwxyz"

// With a buffer of 1 to 32 KiB, this is ten pieces, each full of its own digit. The last is short.
const digits: Text = List.filled_by(10, piece => "{piece}".repeat(1024)).join("")[..10_000]

// Three pieces, the last of them short.
const g: Text = digits[..3000]

// The digests of no bytes, `hel`, `hex` and all of hello.txt.
const of_nothing = "e3b0c44298fc1c149afbf4c8996fb92427ae41e4649b934ca495991b7852b855"
const of_hel = "d6a81f224bbf2f7c22baddbd5d40730eb20cfb0b3d74e10cab61788214caceb1"
const of_hex = "128df13c1e54ffaaafcc9d07ec7427d61f764214e6ae0321de23c94d261d0860"
const of_hello = "5891b5b522d5df086d0ff0b110fbd9d21bb4fc7163af34d08286a2e846f6be03"

const all_on_dsl = "link dsl useful 10000 duplicate 0 unconfirmed 0\n"

fn with_server(scenario: fn()) {
  scenarios.run(
    main,
    settings: ["--listen", "127.0.0.1:8090", "--folder", "files"],
    files: [
      ("files/alphabet", alphabet),
      ("files/digits", digits),
      ("files/g", g),
      ("files/hello.txt", "hello\n"),
      ("files/maps/empty", ""),
      ("secret", "hidden"),
    ],
    scenario,
  )
}

// Sends text on the named connection, which stays open, and returns what arrives within a second.
fn send(connection: Str, text: Str) -> Text {
  write_bytes(connection, text, 1s).bytes().utf8_lossy()
}

// Like `send`, but too quick for a piece to be rescued meanwhile.
fn send_briefly(connection: Str, text: Str) -> Text {
  write_bytes(connection, text, 10ms).bytes().utf8_lossy()
}

// Sends text, and returns all that comes before the server closes the connection.
fn send_last(connection: Str, text: Str) -> Text {
  reply = write_bytes(connection, text, 10ms)
  expect reply.is_closed()
  reply.bytes().utf8_lossy()
}

fn receive(connection: Str) -> Text { send(connection, "") }

fn resume_digits(link: Str, buffer: Int, have: Size) -> Text {
  "resume {link} {buffer} {have} {codec.hex(sha256.sha256(digits[..have]))} digits\n"
}

// Pads the number between `before` and `after` with zeros, to make a line of `size` bytes.
fn padded(before: Str, after: Str, size: Int) -> Text {
  before + after.pad_start(size - before.size, '0') + "\n"
}

fn id_in(greeting: Str) -> Text { greeting.words().get(1) else panic("no id") }

// The offset and the contents of each piece of `digits` in a reply.
fn pieces_in(reply: Str) -> List<(Int, Text)> {
  reply.split_text("piece ").list()[1..].map(part => {
    (header, rest) = part.cut('\n')
    [offset, size] = header.words().filter_map(word => word.to_int()) else panic("a bad header")
    expect size == min(1024, digits.size - offset)
    (offset, copy (rest else panic("no contents"))[..size])
  })
}

fn assembled(replies: Str) -> Text {
  var pieces = pieces_in(replies).sorted()
  pieces.dedup()
  pieces.map(piece => piece.1).join("")
}

// The piece of a file at this offset, with its header.
fn piece_at(offset: Int, file: Str = digits) -> Text {
  end = min(offset + 1024, file.size)
  "piece {offset} {end - offset}\n" + file[offset..end]
}

fn summary_of_dsl(held: Int, useful: Int) -> Text {
  "held {held}\nlink dsl useful {useful} duplicate 0 unconfirmed 0\ndone\n"
}

// Starts a download with room for one piece, and returns its id.
fn get_one_at_a_time(connection: Str, path: Str = "digits", file: Str = digits) -> Text {
  reply = send_briefly(connection, "get dsl 1024 {path}\n")
  expect reply == "download {id_in(reply)} {file.size}\n" + piece_at(0, file)
  id_in(reply)
}

fn confirm_all(connection: Str, reply: Str) -> Text {
  send(connection, pieces_in(reply).map(((offset, _)) => "got {offset}\n").join(""))
}

// Confirms pieces, from those in `first_reply` on, until it has the summary or `rounds` more
// replies. A second of silence counts as one. Then it closes the link, and returns all that came.
fn play_link(connection: Str, first_reply: Str, rounds: Int = 30) -> Text {
  var reply = copy first_reply, all = copy first_reply
  for _ in 0..rounds {
    if all.ends_with("done\n") { break }
    reply = confirm_all(connection, reply)
    all += reply
  }

  close(connection)
  all
}

// Confirms `digits` from `first` on, expecting just `window` pieces out at a time. Returns the
// summary.
fn finish(connection: Str, first: Int, window: Int) -> Text {
  var offset = first
  while offset + 1024 < 10_000 {
    next = offset + window * 1024
    expect send(connection, "got {offset}\n") == if next < 10_000 { piece_at(next) } else { "" }
    offset += 1024
  }

  send(connection, "got {offset}\n")
}

// ---- One link

test "one link gets the file a buffer at a time, and then the summary" with scenarios {
  with_server(() => {
    reply = send("a", "get dsl 10 alphabet\n")
    expect reply == "download {id_in(reply)} 26\npiece 0 10\nabcdefghij"
    expect send("a", "got 0\n") == "piece 10 10\nklmnopqrst"
    expect send("a", "got ") == ""
    expect send("a", "10\r\n") == "piece 20 6\nuvwxyz"
    last = write_bytes("a", "got 20\n", 1s)
    expect last.bytes() == "link dsl useful 26 duplicate 0 unconfirmed 0\ndone\n"
    expect last.is_closed()
  })
}

test "an empty file is done at once" with scenarios {
  with_server(() => {
    reply = send("a", "get dsl 10 maps/empty\n")
    expect reply == "download {id_in(reply)} 0\nlink dsl useful 0 duplicate 0 unconfirmed 0\ndone\n"
  })
}

// ---- Ids and joining

test "each download gets its own long id, and the file's size" with scenarios {
  with_server(() => {
    reply = send("a", "get dsl 10 alphabet\n")
    id = id_in(reply)
    expect id.size == 32
    expect reply.starts_with("download {id} 26\n")
    expect id_in(send("b", "get dsl 10 alphabet\n")) != id
  })
}

test "no part of an id is the same from one download to the next" with scenarios {
  with_server(() => {
    ids = List.filled_by(12, n => id_in(send("link{n}", "get dsl 10 alphabet\n")))
    for at in 0..32 { expect Set.of(ids.map(id => id[at])).size > 3 }
  })
}

test "an id that's nearly right doesn't join" with scenarios {
  with_server(() => {
    id = id_in(send("a", "get dsl 10 alphabet\n"))
    guess = each(copy id[..31], copy id[1..], id + "0", id + " ", id[..31] + "x", id.upper_ascii())
    expect send("b", "join lte {guess}\n") == "error no such download\n"
    expect send("c", "join lte {id}\n").starts_with("download {id} 26\n")
  })
}

test "only a download in progress can be joined" with scenarios {
  with_server(() => {
    finished = id_in(send("a", "get dsl 100 alphabet\n"))
    deserted = id_in(send("b", "get dsl 100 alphabet\n"))
    _ = send("c", "get dsl 100 alphabet\n")
    _ = send("a", "got 0\n")
    close("b")
    wait(1s)
    id = each(finished, deserted, "0".repeat(32), "")
    expect send("d", "join lte {id}\n") == "error no such download\n"
  })
}

// ---- Several links

test "the download carries on when the link that started it is lost" with scenarios {
  with_server(() => {
    first = send("a", "get dsl 4096 digits\n")
    second = send("b", "join lte {id_in(first)}\n")
    expect second.starts_with("download {id_in(first)} 10000\n")
    close("a")
    replies = play_link("b", second, rounds: 4)  // That leaves no time for a pause.
    expect assembled(replies) == digits
    expect replies.contains("link dsl useful 0 duplicate 0 unconfirmed ")
    expect replies.ends_with("link lte useful 10000 duplicate 0 unconfirmed 0\ndone\n")
  })
}

test "a link that reconnects takes over from its old connection" with scenarios {
  with_server(() => {
    id = id_in(send("a", "get dsl 4096 digits\n"))
    second = send("b", "join dsl {id}\n")
    expect receive("a") == "error replaced\n"
    replies = play_link("b", second, rounds: 3)  // That leaves no time for a pause.
    expect assembled(replies) == digits and pieces_in(replies).size == 10
    expect replies.ends_with("link dsl useful 10000 duplicate 0 unconfirmed 2048\ndone\n")
  })
}

test "an old connection is ended at once, though its successor has nothing to send" with scenarios {
  with_server(() => {
    id = id_in(send("a", "get dsl 13 alphabet\n"))
    _ = send("b", "join lte {id}\n")
    expect receive("b") == "piece 0 13\nabcdefghijklm"
    expect write_bytes("c", "join dsl {id}\n", 10ms).bytes() == "download {id} 26\n"
    expect write_bytes("a", "", 10ms).bytes() == "error replaced\n"
  })
}

test "a stalled link's pieces are sent again, and its late copy is a duplicate" with scenarios {
  with_server(() => {
    id = id_in(send("a", "get dsl 13 alphabet\n"))
    expect send("b", "join lte {id}\n") == "download {id} 26\n"
    expect receive("b") == "piece 0 13\nabcdefghijklm"
    expect send("b", "got 0\n") == "piece 13 13\nnopqrstuvwxyz"
    expect write_bytes("a", "got 0\n", 10ms).bytes() == ""

    summary = "link dsl useful 0 duplicate 13 unconfirmed 0\n"
      + "link lte useful 26 duplicate 0 unconfirmed 0\ndone\n"
    expect send("b", "got 13\n") == summary
    expect receive("a") == summary
  })
}

test "a link that once stalled for long still rescues a piece that's very late" with scenarios {
  with_server(() => {
    // Each link takes about 12 s over the first piece.
    id = id_in(send("a", "get dsl 13 alphabet\n"))
    _ = send("b", "join lte {id}\n")
    wait(12s)
    _ = send("b", "got 0\n")
    expect send("a", "got 0\n") == ""

    wait(13s)
    expect receive("a") == ""
    wait(2s)
    expect receive("a") == "piece 13 13\nnopqrstuvwxyz"

    // The time that dsl spent with nothing to confirm doesn't count toward its minute of silence.
    wait(50s)
    expect receive("b") == "error timed out\n"
    expect send("a", "got 13\n").ends_with("done\n")
  })
}

// `simulate` runs this many times, with the tasks in different orders.
test "links that confirm and drop at once get the whole file, and the same summary" with scenarios {
  with_server(() => {
    first = send("a", "get dsl 4096 digits\n")
    second = send("b", "join lte {id_in(first)}\n")
    (dsl, lte, satellite, neighbor) = simulate(
      only: [],
      () => tasks.all(
        () => play_link("a", first),
        () => play_link("b", second),
        () => play_link("c", send("c", "join satellite {id_in(first)}\n"), rounds: 1),
        () => play_link("d", send("d", "get dsl 4096 digits\n")),
      ),
    )

    expect assembled(dsl + lte + satellite) == digits
    summary = dsl.lines().filter_map(line => line.cut_text(" useful ").1)
    expect summary == lte.lines().filter_map(line => line.cut_text(" useful ").1)
    expect summary.sum(line => line.cut(' ').0.to_int() else panic("no count")) == 10_000

    expect assembled(neighbor) == digits
    expect neighbor.ends_with(all_on_dsl + "done\n")
  })
}

// ---- Served files

test "only a file inside the folder is served" with scenarios {
  with_server(() => {
    path =
      each("nothing", "", ".", "maps", "../secret", "maps/../../secret", "/secret", "alphabet/x")
    expect send("a", "get dsl 10 {path}\n") == "error no such file\n"
  })
}

test "no piece is sent from a file that has changed" with scenarios {
  with_server(() => {
    _ = send("a", "get dsl 10 alphabet\n")
    write_file("files/alphabet", each(alphabet.upper_ascii(), "short", alphabet + "!"))
    expect send("a", "got 0\n") == "error file changed\n"
  })
}

test "new room doesn't get a piece of a file that has changed" with scenarios {
  with_server(() => {
    _ = get_one_at_a_time("a", "g", g)
    write_file("files/g", g + "!")
    expect send_last("a", "buffer 2048\n") == "buffer 2048\nerror file changed\n"
  })
}

test "a link can't join with another version of the file" with scenarios {
  with_server(() => {
    id = id_in(send("a", "get dsl 10 alphabet\n"))
    write_file("files/alphabet", alphabet.upper_ascii())
    expect send("b", "join lte {id}\n") == "error file changed\n"
  })
}

// ---- Resuming

test "a resume is sent only what it lacks, and can confirm nothing else" with scenarios {
  with_server(() => {
    reply = send("a", "resume dsl 65536 3 {of_hel} hello.txt\n")
    expect reply == "download {id_in(reply)} 6\npiece 3 3\nlo\n"
    if each(true, false) {
      expect send("a", "got 3\n") == summary_of_dsl(held: 3, useful: 3)
    } else {
      expect send("a", "got 0\n") == "error bad confirmation\n"
    }
  })
}

test "a finished file that matches gets the summary at once" with scenarios {
  with_server(() => {
    reply = send("a", "resume dsl 65536 6 {of_hello.upper_ascii()} hello.txt\n")
    expect reply == "download {id_in(reply)} 6\n" + summary_of_dsl(held: 6, useful: 0)
    empty = send("b", "resume dsl 65536 0 {of_nothing} maps/empty\n")
    expect empty == "download {id_in(empty)} 0\n" + summary_of_dsl(held: 0, useful: 0)
  })
}

test "a resume that holds nothing gets the whole file" with scenarios {
  with_server(() => {
    reply = send("a", "resume dsl 65536 0 {of_nothing} hello.txt\n")
    expect reply == "download {id_in(reply)} 6\npiece 0 6\nhello\n"
    expect send("a", "got 0\n") == summary_of_dsl(held: 0, useful: 6)
  })
}

test "a resume that's refused gets one line, which says why" with scenarios {
  with_server(() => {
    for (arguments, reason) in [
      ("3 {of_hex} hello.txt", "file differs"),
      ("7 {of_hello} hello.txt", "file differs"),
      ("0 {of_hel} hello.txt", "file differs"),
      ("{"9".repeat(30)} {of_hello} hello.txt", "file differs"),
      ("-1 {of_hel} missing", "bad request"),
      ("3 {of_hel[1..]} missing", "bad request"),
      ("3 g{of_hel[1..]} missing", "bad request"),
      ("3 {of_hel} ../hello.txt", "no such file"),
      ("0 {of_nothing} ../secret", "no such file"),
    ] {
      reply = write_bytes(arguments, "resume dsl 65536 {arguments}\n", 1s)
      expect reply.bytes() == "error {reason}\n" and reply.is_closed()
    }
  })
}

test "a file that has grown can be resumed, until its start changes" with scenarios {
  with_server(() => {
    request = "resume dsl 65536 6 {of_hello} log.txt\n"
    write_file("files/log.txt", "hello\nworld\n")
    reply = send("a", request)
    expect reply == "download {id_in(reply)} 12\npiece 6 6\nworld\n"
    expect send("a", "got 6\n") == summary_of_dsl(held: 6, useful: 6)
    write_file("files/log.txt", "jello\nworld\n")
    expect send("b", request) == "error file differs\n"
  })
}

test "a resume's pieces and its buffer count from the first byte that it lacks" with scenarios {
  with_server(() => {
    reply = send("a", resume_digits("dsl", 2048, 5001))
    expect reply.starts_with("download {id_in(reply)} 10000\n")
    expect pieces_in(reply) == [(5001, copy digits[5001..6025]), (6025, copy digits[6025..7049])]
    expect receive("a") == ""
    expect send("a", "got 5001\n") == piece_at(7049)
    expect send("a", "got 6025\n") == piece_at(8073)
    expect send("a", "got 7049\n") == "piece 9097 903\n" + digits[9097..10_000]
    expect send("a", "got 8073\ngot 9097\n") == summary_of_dsl(held: 5001, useful: 4999)
  })
}

test "after a restart, other links join a resume and finish it without its first" with scenarios {
  with_server(() => {
    before = send("old", "get dsl 4096 digits\n")
    send_sigterm()
    write_file("files/digits", digits)
    start([])
    expect send("late", "join lte {id_in(before)}\n") == "error no such download\n"

    id = id_in(send("a", resume_digits("dsl", 4096, 2048)))
    second = send("b", "join lte {id}\n")
    third = send("c", "join satellite {id}\n")
    close("a")
    (lte, satellite) = tasks.all(() => play_link("b", second), () => play_link("c", third))
    expect assembled(before + lte + satellite) == digits

    summary = lte.cut_text("held 2048\n").1 else panic("no held line")
    expect satellite.ends_with("held 2048\n" + summary)
    counts = summary.lines().filter_map(line => line.cut_text(" useful ").1)
    expect counts.size == 3
    expect counts.sum(line => line.cut(' ').0.to_int() else panic("no count")) == 10_000 - 2048
  })
}

test "resumes and a get of one file run at once under one link name" with scenarios {
  with_server(() => {
    first = send("a", "get dsl 4096 digits\n")
    (whole, most, least) = simulate(
      only: [],
      () => tasks.all(
        () => play_link("a", first),
        () => play_link("b", send("b", resume_digits("dsl", 4096, 1024))),
        () => play_link("c", send("c", resume_digits("dsl", 4096, 7168))),
      ),
    )

    expect Set.of([id_in(whole), id_in(most), id_in(least)]).size == 3
    expect assembled(whole) == digits and not whole.contains("held")
    expect whole.ends_with(all_on_dsl + "done\n")
    expect assembled(most) == digits[1024..] and most.ends_with(summary_of_dsl(1024, 8976))
    expect assembled(least) == digits[7168..] and least.ends_with(summary_of_dsl(7168, 2832))
  })
}

// ---- Changing the buffer

test "a larger buffer is answered, and used before anything is confirmed" with scenarios {
  with_server(() => {
    _ = get_one_at_a_time("a")
    expect send("a", each("buffer 2048\n", "buffer 02048\r\n")) == "buffer 2048\n" + piece_at(1024)
    expect finish("a", 0, window: 2) == all_on_dsl + "done\n"
  })
}

test "new room is used at once, even by a link that's due to empty and be measured" with scenarios {
  with_server(() => {
    _ = get_one_at_a_time("a")
    wait(15s)
    expect send("a", "buffer 2048\n") == "buffer 2048\n" + piece_at(1024)
  })
}

test "a smaller buffer holds back pieces of the same size" with scenarios {
  with_server(() => {
    reply = send("a", "get dsl 4096 digits\n")
    expect reply == "download {id_in(reply)} 10000\n" + piece_at(0) + piece_at(1024)
    expect send("a", "buffer 2048\n") == "buffer 2048\n"
    expect finish("a", 0, window: 2) == all_on_dsl + "done\n"
  })
}

test "pieces that are beyond a smaller buffer are confirmed before more are sent" with scenarios {
  with_server(() => {
    _ = send("a", "get dsl 4096 digits\n")
    expect send("a", "buffer 1024\n") == "buffer 1024\n"
    expect send("a", "got 0\n") == ""
    expect finish("a", 1024, window: 1) == all_on_dsl + "done\n"
  })
}

test "a resumed download's buffer can be changed" with scenarios {
  with_server(() => {
    reply = send("a", resume_digits("dsl", 1024, 5001))
    expect reply == "download {id_in(reply)} 10000\n" + piece_at(5001)
    expect send("a", "buffer 2048\n") == "buffer 2048\n" + piece_at(6025)
    expect finish("a", 5001, window: 2) == summary_of_dsl(held: 5001, useful: 4999)
  })
}

test "a resume's buffer need only hold what's left" with scenarios {
  with_server(() => {
    reply = send("a", resume_digits("a", 1024, 9990))
    expect reply == "download {id_in(reply)} 10000\npiece 9990 10\n9999999999"
    if each(true, false) {
      expect send_last("a", "buffer 10\ngot 9990\n")
        == "buffer 10\nheld 9990\nlink a useful 10 duplicate 0 unconfirmed 0\ndone\n"
    } else {
      expect send_last("a", "buffer 9\n") == "error bad buffer\n"
    }
  })
}

test "only the link that changes the buffer is answered, and the change outlasts it"
    with scenarios {
  with_server(() => {
    id = get_one_at_a_time("a")
    expect send_briefly("b", "join lte {id}\n") == "download {id} 10000\n"
    expect send_briefly("b", "buffer 2048\n") == "buffer 2048\n" + piece_at(1024)
    expect send_briefly("a", "") == ""
    close("b")
    expect receive("a") == piece_at(1024)
    expect finish("a", 0, window: 2)
      == all_on_dsl + "link lte useful 0 duplicate 0 unconfirmed 1024\ndone\n"
  })
}

test "the last change on any link stands, also for one that joins later" with scenarios {
  with_server(() => {
    id = get_one_at_a_time("a")
    expect send_briefly("a", "buffer 8192\n") == "buffer 8192\n" + piece_at(1024)
    expect pieces_in(send_briefly("b", "join lte {id}\n")).size == 2
    expect send_briefly("b", "buffer 1024\n") == "buffer 1024\n"
    close("b")
    expect send_briefly("c", "join dsl {id}\n") == "download {id} 10000\n" + piece_at(0)
    expect finish("c", 0, window: 1).ends_with("done\n")
  })
}

test "changes are answered in order, and leave another caller's download alone" with scenarios {
  with_server(() => {
    _ = get_one_at_a_time("a")
    _ = get_one_at_a_time("b")
    expect send("a", "buffer 1024\nbuffer 2048\n") == "buffer 1024\nbuffer 2048\n" + piece_at(1024)
    expect receive("b") == ""
    expect finish("b", 0, window: 1) == all_on_dsl + "done\n"
  })
}

test "a change that's heard once the file is confirmed is ignored" with scenarios {
  with_server(() => {
    expect send("a", "get dsl 65536 hello.txt\n").ends_with("piece 0 6\nhello\n")
    expect send("a", "got 0\nbuffer {each(131_072, 1, 0)}\n")
      == "link dsl useful 6 duplicate 0 unconfirmed 0\ndone\n"
  })
}

test "a link whose pieces are all taken back still rescues a stalled one" with scenarios {
  with_server(() => {
    id = get_one_at_a_time("a")
    _ = send_briefly("b", "join lte {id}\n")
    (lte, _) = simulate(
      only: [],
      () => tasks.all(() => send("b", "buffer 2048\n"), () => send("a", "buffer 1024\n")),
    )

    later = confirm_all("b", lte)
    wait(10s)
    expect (lte + later + receive("b")).contains(piece_at(0))
  })
}

// ---- Refused lines

test "a bad request closes the connection" with scenarios {
  with_server(() => {
    reply = write_bytes("a", "hello\nget dsl 10 alphabet\n", 1s)
    expect reply.bytes() == "error bad request\n"
    expect reply.is_closed()
    expect send("b", "get dsl 10 {"x".repeat(9000)}\n") == "error bad request\n"
  })
}

test "a wrong confirmation ends the link" with scenarios {
  with_server(() => {
    _ = send("a", "get dsl 10 alphabet\n")
    expect send("a", each("got 10\n", "got -1\n", "got\n", "\n")) == "error bad confirmation\n"
  })
}

test "a bad buffer ends its link, and leaves the buffer as it was" with scenarios {
  with_server(() => {
    id = get_one_at_a_time("a")
    _ = send_briefly("b", "join lte {id}\n")
    line = each("buffer", "buffer 0", "buffer -1", "buffer 2k", "buffer 1023")
    reply = write_bytes("b", "{line}\n", 10ms)
    expect reply.bytes() == "error bad buffer\n" and reply.is_closed()
    expect finish("a", 0, window: 1)
      == all_on_dsl + "link lte useful 0 duplicate 0 unconfirmed 0\ndone\n"
    expect send("c", "buffer 2048\n") == "error bad request\n"
  })
}

test "refusing the only link ends the download" with scenarios {
  with_server(() => {
    id = get_one_at_a_time("a", "g", g)
    expect send_last("a", "got 1\ngot 0\n") == "error bad confirmation\n"
    expect send_last("b", "join b {id}\n") == "error no such download\n"
  })
}

test "a line after a refused one changes nothing for the other links" with scenarios {
  with_server(() => {
    id = get_one_at_a_time("a", "g", g)
    expect send_briefly("b", "join b {id}\n") == "download {id} 3000\n"
    expect send_last("b", "buffer 1024\nbuffer x\nbuffer 4096\n")
      == "buffer 1024\nerror bad buffer\n"
    expect send("a", "got 0\n") == piece_at(1024, g)
    expect receive("a") == ""
  })
}

test "a line may have 8,192 bytes before its LF" with scenarios {
  with_server(() => {
    reply = send("a", padded("get a ", "1024 g", 8192))
    expect reply == "download {id_in(reply)} 3000\n" + piece_at(0, g)
    expect send("a", padded("got ", "0", 8192)) == piece_at(1024, g)
    expect send("a", padded("buffer ", "1024", 8192)) == "buffer 1024\n"
  })
}

test "a line with one byte more is refused" with scenarios {
  with_server(() => {
    expect send_last("b", padded("get a ", "1024 g", 8193)) == "error bad request\n"
    _ = get_one_at_a_time("a", "g", g)
    (word, number, reason) = each(("got ", "0", "bad request"), ("buffer ", "1024", "bad buffer"))
    expect send_last("a", padded(word, number, 8193)) == "error {reason}\n"
  })
}

test "a confirmation that's too long ends the link, even before its end arrives" with scenarios {
  with_server(() => {
    _ = send("a", "get dsl 10 alphabet\n")
    expect send("a", "got " + "0".repeat(9000) + each("", "\n")) == "error bad request\n"
  })
}

test "a buffer line that's too long is a bad buffer, even before its end arrives" with scenarios {
  with_server(() => {
    _ = get_one_at_a_time("a")
    expect send("a", "buffer " + "1".repeat(9000) + each("", "\n")) == "error bad buffer\n"
  })
}

// ---- Silence, shutdowns and last lines

test "a link that confirms nothing for a minute is closed" with scenarios {
  with_server(() => {
    _ = send("a", "get dsl 10 alphabet\n")
    wait(58s)
    expect receive("a") == ""
    wait(1s)
    expect receive("a") == "error timed out\n"
  })
}

test "a slow link stays open while it confirms a piece each minute" with scenarios {
  with_server(() => {
    expect pieces_in(send("a", "get dsl 4096 digits\n")).map(piece => piece.0) == [0, 1024]
    wait(50s)
    _ = send("a", "got 0\n")
    wait(50s)
    expect send("a", "got 1024\n").starts_with("piece 2048 1024\n")
  })
}

test "changing the buffer doesn't end a link's silence" with scenarios {
  with_server(() => {
    _ = get_one_at_a_time("a")
    for _ in 0..2 {
      wait(29s)
      expect send_briefly("a", "buffer 1024\n") == "buffer 1024\n"
    }

    wait(2s)
    expect receive("a") == "error timed out\n"
  })
}

test "a shutdown doesn't wait for a download" with scenarios {
  with_server(() => {
    _ = send("a", "get dsl 10 alphabet\n")
    since = checkpoint()
    send_sigterm()
    expect since.exit_codes() == [0]
    elapsed_ms = checkpoint().at - since.at
    expect elapsed_ms < 1000
    expect receive("a") == "error shutting down\n"
  })
}

// In some orders of the tasks, the shutdown stops the sending one before it has seen the change.
test "a change that comes just before a shutdown is answered" with scenarios {
  with_server(() => {
    _ = get_one_at_a_time("a", "g", g)
    early = simulate(only: [], () => {
      reply = write_bytes("a", "buffer 1024\n", 0s)
      send_sigterm()
      reply.bytes().utf8_lossy()
    })

    expect early + receive("a") == "buffer 1024\nerror shutting down\n"
  })
}

test "a change is answered before whatever ends its link" with scenarios {
  with_server(() => {
    _ = send("a", "get dsl 65536 hello.txt\n")
    (line, ending) = each(
      ("got 0", "link dsl useful 6 duplicate 0 unconfirmed 0\ndone\n"),
      ("got 1", "error bad confirmation\n"),
      ("buffers 1", "error bad confirmation\n"),
      ("buffer 5", "error bad buffer\n"),
      ("got {"0".repeat(9000)}", "error bad request\n"),
    )
    reply = simulate(only: [], () => write_bytes("a", "buffer 7\nbuffer 6\n{line}\n", 1s))
    expect reply.bytes() == "buffer 7\nbuffer 6\n" + ending and reply.is_closed()
  })
}

test "a link that stalls partway through a confirmation still gets the summary" with scenarios {
  with_server(() => {
    id = id_in(send("a", "get dsl 100 alphabet\n"))
    _ = send("a", "got ")
    _ = send("b", "join lte {id}\n")
    summary = send("b", "got 0\n")
    expect summary.ends_with("done\n") and receive("a") == summary
  })
}

type Ending = finished_by_another | replaced | silent | shut_down

test "part of a line changes neither how a link ends, nor when" with scenarios {
  with_server(() => {
    id = id_in(send("a", "get dsl 100 alphabet\n"))
    started = checkpoint().at
    for byte in "got 0\r"[..each(0..=6)].bytes { _ = write_bytes("a", [byte], 9s) }
    match each(Ending.all) {
      :finished_by_another => {
        _ = send("b", "join lte {id}\n")
        _ = receive("b")  // By now lte has been sent the piece too.
        summary = send("b", "got 0\n")
        expect summary.ends_with("done\n") and receive("a") == summary
      }
      :replaced => {
        _ = send("b", "join dsl {id}\n")
        expect receive("a") == "error replaced\n"
      }
      :silent => {
        wait(Duration.from_ms(started + 58_000 - checkpoint().at))
        expect receive("a") == ""
        wait(1s)
        expect receive("a") == "error timed out\n"
      }
      :shut_down => {
        send_sigterm()
        expect receive("a") == "error shutting down\n"
      }
    }
  })
}
