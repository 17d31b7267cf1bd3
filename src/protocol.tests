expect parse_request("get dsl 4096 maps/north field.tif")
  == :get("dsl", 4096, "maps/north field.tif")

expect parse_request("join lte 0a1b") == :join("lte", "0a1b")

test "a malformed request is refused" {
  line = each(
    "",
    "get",
    "get dsl 4096",
    "get dsl 0 a",
    "get dsl -1 a",
    "get dsl 99999999999999999999 a",
    "get  4096 a",
    "get d\rl 4096 a",
    "join lte",
    "put dsl 4096 a",
  )
  expect parse_request(line) is none
}

test "only a resumed download's summary says what was held, even if that's nothing" {
  contributions = [Contribution { link: "dsl", useful: 6, duplicate: 0, unconfirmed: 0 }]
  rest = "link dsl useful 6 duplicate 0 unconfirmed 0\ndone\n"
  expect Summary { held: none, contributions }.lines() == rest
  expect Summary { held: 0, contributions }.lines() == "held 0\n" + rest
}

const digest = "aB".repeat(32)

expect parse_request("resume dsl 4096 17 {digest} maps/north field.tif") == :resume(
  "dsl",
  4096,
  Prefix { size: 17, digest: List.filled(32, 0xab) },
  "maps/north field.tif",
)

test "a malformed resume is refused" {
  arguments = each(
    "dsl 4096 17 {digest}",
    "dsl 4096 {digest} a",
    "dsl 4096  {digest} a",
    "dsl 4096 -1 {digest} a",
    "dsl 4096 +1 {digest} a",
    "dsl 4096 0x1 {digest} a",
    "dsl 0 17 {digest} a",
    "d/l 4096 17 {digest} a",
    "dsl 4096 17  a",
    "dsl 4096 17 {digest[1..]} a",
    "dsl 4096 17 {digest[2..]} a",
    "dsl 4096 17 {digest}00 a",
    "dsl 4096 17 g{digest[1..]} a",
  )
  expect parse_request("resume {arguments}") is none
}

test "a change of buffer takes just the numbers that a get does" {
  n = each(
    "1",
    "007",
    "0",
    "-1",
    "+1",
    "2k",
    "",
    " 1",
    "9223372036854775807",
    "9223372036854775808",
  )
  expect is_buffer_change("buffer {n}")
  expect parse_buffer_change("buffer {n}").map(buffer => Request.get("dsl", buffer, "a"))
    == parse_request("get dsl {n} a")
}

expect parse_buffer_change("buffer 1 2") is none
expect is_buffer_change(each("buffer\n", "buffer\r\n"))
expect not is_buffer_change(each("buffers 1", "buffer1", "Buffer 1", "got 0\nbuffer 1"))
