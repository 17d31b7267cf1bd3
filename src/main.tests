// These tests run the real main on a simulated network, disk and clock.
import server/scenarios { checkpoint, send_sigterm, wait, write_bytes, write_file }

const alphabet = "abcdefghijklmnopqrstuvwxyz"

fn with_server(scenario: fn()) {
  scenarios.run(
    main,
    settings: ["--listen", "127.0.0.1:8090", "--folder", "files"],
    files: [("files/alphabet", alphabet), ("files/maps/empty", ""), ("secret", "hidden")],
    scenario,
  )
}

// Sends text on the named connection, which stays open, and returns what arrives within a second.
fn send(connection: Str, text: Str) -> Text {
  write_bytes(connection, text, 1s).bytes().utf8_lossy()
}

fn receive(connection: Str) -> Text { send(connection, "") }

fn id_in(greeting: Str) -> Text { greeting.words().get(1) else panic("no id") }

test "each download gets its own long id, and the file's size" with scenarios {
  with_server(() => {
    reply = send("a", "get dsl 10 alphabet\n")
    id = id_in(reply)
    expect id.size == 32
    expect reply.starts_with("download {id} 26\n")
    expect id_in(send("b", "get dsl 10 alphabet\n")) != id
  })
}

test "one link gets the file a buffer at a time, and then the summary" with scenarios {
  with_server(() => {
    reply = send("a", "get dsl 10 alphabet\n")
    expect reply == "download {id_in(reply)} 26\npiece 0 10\nabcdefghij"
    expect send("a", "got 0\n") == "piece 10 10\nklmnopqrst"
    expect send("a", "got ") == ""
    expect send("a", "10\r\n") == "piece 20 6\nuvwxyz"
    last = write_bytes("a", "got 20\n", 1s)
    expect last.bytes() == "link dsl useful 26 duplicate 0 unconfirmed 0\ndone\n"
    expect last.is_closed()
  })
}

test "an empty file is done at once" with scenarios {
  with_server(() => {
    reply = send("a", "get dsl 10 maps/empty\n")
    expect reply == "download {id_in(reply)} 0\nlink dsl useful 0 duplicate 0 unconfirmed 0\ndone\n"
  })
}

test "a wrong confirmation ends the link" with scenarios {
  with_server(() => {
    _ = send("a", "get dsl 10 alphabet\n")
    expect send("a", each("got 10\n", "got -1\n", "got\n", "\n")) == "error bad confirmation\n"
  })
}

test "no piece is sent from a file that has changed" with scenarios {
  with_server(() => {
    _ = send("a", "get dsl 10 alphabet\n")
    write_file("files/alphabet", each(alphabet.upper_ascii(), "short", alphabet + "!"))
    expect send("a", "got 0\n") == "error file changed\n"
  })
}

test "a link that confirms nothing for a minute is closed" with scenarios {
  with_server(() => {
    _ = send("a", "get dsl 10 alphabet\n")
    wait(58s)
    expect receive("a") == ""
    wait(1s)
    expect receive("a") == "error timed out\n"
  })
}

test "only a file inside the folder is served" with scenarios {
  with_server(() => {
    path =
      each("nothing", "", ".", "maps", "../secret", "maps/../../secret", "/secret", "alphabet/x")
    expect send("a", "get dsl 10 {path}\n") == "error no such file\n"
  })
}

test "a bad request closes the connection" with scenarios {
  with_server(() => {
    reply = write_bytes("a", "hello\nget dsl 10 alphabet\n", 1s)
    expect reply.bytes() == "error bad request\n"
    expect reply.is_closed()
    expect send("b", "get dsl 10 {"x".repeat(9000)}\n") == "error bad request\n"
  })
}

test "a shutdown doesn't wait for a download" with scenarios {
  with_server(() => {
    _ = send("a", "get dsl 10 alphabet\n")
    since = checkpoint()
    send_sigterm()
    expect since.exit_codes() == [0]
    elapsed_ms = checkpoint().at - since.at
    expect elapsed_ms < 1000
    expect receive("a") == "error shutting down\n"
  })
}
