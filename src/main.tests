// These tests run the real main on a simulated network, disk and clock.
import server/scenarios { checkpoint, send_sigterm, write_bytes }

const alphabet = "abcdefghijklmnopqrstuvwxyz"

fn with_server(scenario: fn()) {
  scenarios.run(
    main,
    settings: ["--listen", "127.0.0.1:8090", "--folder", "files"],
    files: [("files/alphabet", alphabet), ("files/maps/empty", ""), ("secret", "hidden")],
    scenario,
  )
}

// Sends text on the named connection, which stays open, and returns what arrives within a second.
fn send(connection: Str, text: Str) -> Text {
  write_bytes(connection, text, 1s).bytes().utf8_lossy()
}

fn id_in(greeting: Str) -> Text { greeting.words().get(1) else panic("no id") }

test "each download gets its own long id, and the file's size" with scenarios {
  with_server(() => {
    reply = send("a", "get dsl 10 alphabet\n")
    id = id_in(reply)
    expect id.size == 32
    expect reply.starts_with("download {id} 26\n")
    expect id_in(send("b", "get dsl 10 alphabet\n")) != id
  })
}

test "only a file inside the folder is served" with scenarios {
  with_server(() => {
    path =
      each("nothing", "", ".", "maps", "../secret", "maps/../../secret", "/secret", "alphabet/x")
    expect send("a", "get dsl 10 {path}\n") == "error no such file\n"
  })
}

test "a bad request closes the connection" with scenarios {
  with_server(() => {
    reply = write_bytes("a", "hello\nget dsl 10 alphabet\n", 1s)
    expect reply.bytes() == "error bad request\n"
    expect reply.is_closed()
    expect send("b", "get dsl 10 {"x".repeat(9000)}\n") == "error bad request\n"
  })
}

test "a shutdown doesn't wait for an idle client" with scenarios {
  with_server(() => {
    _ = send("a", "get dsl 10 alphabet\n")
    since = checkpoint()
    send_sigterm()
    expect since.exit_codes() == [0]
    elapsed_ms = checkpoint().at - since.at
    expect elapsed_ms < 1000
  })
}
