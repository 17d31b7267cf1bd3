// Ten pieces of 1,024 bytes, with room for four.
fn with_links(names: [LinkName]) -> Download {
  var download = Download(10_240, 4096)
  for name in names { _ = download.join(name) }
  download.dispatch(Clock.monotonic())
  download
}

// Sends all that a link has been given, and returns the offsets.
fn Download.send_all(edit self, link: Size) -> List<Int> {
  var offsets = List<Int>()
  while @take_range(link) is some(range) { offsets.push(range.start) }
  offsets
}

// Sends and confirms on one link until it's given no more.
fn Download.drain(edit self, link: Size) {
  @dispatch(Clock.monotonic())
  while @take_range(link) is some(range) {
    @confirm(link, range.start, Clock.monotonic())
    @dispatch(Clock.monotonic())
  }
}

test "nothing is sent beyond the buffer while the gap stays open" {
  var download = with_links(["dsl", "lte"])
  download.drain(1)
  expect download.ledger.gap == 0
  expect download.send_all(0).size * 1024 + download.summary()[1].useful == 4096
}

test "a late link isn't rescued until there's nothing else to send" {
  var download = Download(10_240, 8192)
  _ = download.join("dsl")
  download.dispatch(Clock.monotonic())
  expect download.send_all(0) == [0, 1024]

  _ = download.join("lte")
  later = Clock.monotonic() + 6s
  var offsets = List<Int>()
  download.dispatch(later)
  while download.take_range(1) is some(range) {
    offsets.push(range.start)
    download.confirm(1, range.start, later)
    download.dispatch(later)
  }

  expect offsets.map(offset => offset / 1024) == [2, 3, 4, 5, 6, 7, 0, 1, 8, 9]
}

test "a lost link's pieces go to the one that's left" {
  var download = with_links(["dsl", "lte"])
  stranded = download.send_all(0).size * 1024
  expect stranded > 0
  download.lose(0)
  download.drain(1)
  expect download.summary() == [
    Contribution { link: "dsl", useful: 0, duplicate: 0, unconfirmed: stranded },
    Contribution { link: "lte", useful: 10_240, duplicate: 0, unconfirmed: 0 },
  ]
}

test "a link can only confirm the oldest piece that it was sent" {
  var download = with_links(["dsl", "lte"])
  expect download.confirm(0, 0, Clock.monotonic()) fails :bad_confirmation
  _ = download.send_all(0)
  _ = download.send_all(1)
  expect download.confirm(1, 0, Clock.monotonic()) fails :bad_confirmation
  expect download.confirm(0, 1, Clock.monotonic()) fails :bad_confirmation
  download.confirm(0, 0, Clock.monotonic())
  expect download.confirm(0, 0, Clock.monotonic()) fails :bad_confirmation
}

test "a link that reconnects replaces its old connection, and keeps its credit" {
  var download = with_links(["dsl"])
  _ = download.send_all(0)
  download.confirm(0, 0, Clock.monotonic())
  seat = download.join("dsl")
  expect download.is_seated(seat) and not download.is_seated(Seat { link: 0, connection: 0 })
  download.drain(0)
  expect download.summary().map(each => (each.useful, each.duplicate)) == [(10_240, 0)]
}

test "what a link left unconfirmed is still counted after it reconnects" {
  var download = with_links(["dsl"])
  expect download.send_all(0) == [0, 1024]
  download.confirm(0, 0, Clock.monotonic())
  if each(false, true) { download.lose(0) }
  _ = download.join("dsl")
  download.drain(0)
  expect download.summary()
    == [Contribution { link: "dsl", useful: 10_240, duplicate: 0, unconfirmed: 1024 }]
}

test "a download takes 32 names, and those can still reconnect" {
  var download = with_links(List.filled_by(32, i => "link{i}"))
  expect download.join("another") fails :too_many_links
  expect download.join("link31") == Seat { link: 31, connection: 1 }
}

test "a larger buffer makes room for more pieces of the same size, up to 1,024" {
  var download = Download(1 << 30, 1024)
  _ = download.join("dsl")
  download.dispatch(Clock.monotonic())
  download.set_buffer(Int.max_value())
  _ = download.join("lte")
  download.drain(1)
  expect download.ledger.gap == 0
  expect download.send_all(0).size * 1024 + download.summary()[1].useful == 1024 * 1024
}

test "a smaller buffer takes back the pieces that aren't sent yet, until there's room" {
  var download = with_links(["dsl", "lte"])
  download.set_buffer(1024)
  download.dispatch(Clock.monotonic())
  expect download.send_all(0) == [0] and download.send_all(1) == []
  download.set_buffer(4096)
  download.dispatch(Clock.monotonic())
  expect (download.send_all(0) + download.send_all(1)).sorted() == [1024, 2048, 3072]
}

test "pieces that were sent beyond a smaller buffer are credited, and aren't sent again" {
  var download = with_links(["dsl", "lte"])
  sent = [download.send_all(0), download.send_all(1)]
  download.set_buffer(1024)
  for link in [1, 0] {
    for offset in sent[link] {
      download.dispatch(Clock.monotonic())
      expect download.send_all(0) == [] and download.send_all(1) == []
      download.confirm(link, offset, Clock.monotonic())
    }
  }

  expect download.summary().map(each => (each.useful, each.unconfirmed)) == [(2048, 0), (2048, 0)]
}

test "a buffer has to hold the first missing piece, which may be the file's short last one" {
  var download = Download(1030, 1024)
  _ = download.join("dsl")
  download.dispatch(Clock.monotonic())
  expect download.send_all(0) == [0]
  expect download.set_buffer(1023) fails :bad_buffer
  download.confirm(0, 0, Clock.monotonic())
  expect download.set_buffer(5) fails :bad_buffer
  expect download.ledger.buffer == 1024
  download.set_buffer(6)
  download.drain(0)
  expect download.ledger.is_complete()
}
