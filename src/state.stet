// The downloads in progress, which all connections share. A change runs on a draft, so if it fails
// or panics, the state stays as it was and the other connections carry on.
import shared_state { SharedState, Table, Tx, Visitor }
import tasks
import ./download { Download, Seat }
import ./layout { Range }
import ./ledger { size_of }
import ./link { Link }
import ./protocol { Buffer, LinkName, Refusal, Summary }
import ./source { Version }

const changed = tasks.Notify.new()

pub shared port Shared = SharedState<State>

// Which file a download is of and, if it's a resumed one, how much of that the client held.
pub data Origin { path: Text, version: Version, held: Size? = none }

// A connection's download, and its seat there.
pub data Place { id: Text, seat: Seat }

// Woken when what this link has to send changes, or its part in the download is over.
pub fn Place.news(self) -> tasks.Notify { news_for(@id, @seat.link) }

fn news_for(id: Str, link: Size) -> tasks.Notify { changed.derive_from_text("{id} {link}") }

data Entry { origin: Origin, download: Download }

pub type State {
  entries: Table<Text, Entry> = Table(),
  // The changes of buffer that each connection has yet to answer, oldest first. They're kept apart
  // from the download, since they're still owed once the connection has been replaced.
  unanswered: Table<Place, List<Buffer>> = Table(),
}
  // Whatever has just happened, an unfinished download has a piece out on a link that's still here.
  claim every id: Text {
    if @entries.get(id) is some(entry) {
      entry.download.ledger.is_complete() or entry.download.is_moving()
    }
  }
  // A download leaves out exactly the bytes that its client held.
  claim every id: Text {
    if @entries.get(id) is some(entry) {
      entry.download.ledger.layout.held == (entry.origin.held else 0)
    }
  }
  // A download keeps the file, the held bytes and the pieces that it started with.
  claim every method except [start, visit_tables] {
    every id: Text {
      if @entries.get(id) is some(entry) {
        (old @entries).get(id) is some(was)
          and entry.origin == was.origin
          and entry.download.ledger.layout == was.download.ledger.layout
      }
    }
  }
  // It keeps its buffer too, until its client changes that.
  claim every method except [start, set_buffer, visit_tables] {
    every id: Text {
      if @entries.get(id) is some(entry) and (old @entries).get(id) is some(was) {
        entry.download.ledger.buffer == was.download.ledger.buffer
      }
    }
  }
  // A connection is only owed an answer for a change of its own, and then until it's sent.
  claim every method except [set_buffer, mark_answered, unseat_and_drop_answers, visit_tables] {
    every place: Place { @owed(place) == (old self).owed(place) }
  }
  // Only the loss of a link ends a download.
  claim every method except [unseat_and_drop_answers, unseat, visit_tables] {
    every id: Text {
      if (old @entries).has(id) { @entries.has(id) }
    }
  }
  // Only a confirmation changes what a link is credited with.
  claim every method except [start, confirm, visit_tables] {
    every id: Text {
      if @entries.get(id) is some(entry) and (old @entries).get(id) is some(was) {
        every link: Size {
          entry.download.credit_of(link) == was.download.credit_of(link)
        }
      }
    }
  }

fn State.visit_tables(edit self, edit visitor: Visitor) {
  @entries.visit(edit visitor)
  @unanswered.visit(edit visitor)
}

pub fn new() -> SharedState<State> { shared_state.new(State {}, State.visit_tables) }

pub fn State.start(
  edit self,
  edit tx: Tx,
  id: Str,
  origin: Origin,
  buffer: Buffer,
  link: LinkName,
) -> Place {
  claim if succeeds {
    result.id == id
      and @entries.get(id) is some(entry)
      and entry.origin == origin
      and entry.download.ledger.buffer == buffer
      and entry.download.ledger.layout.file_size == origin.version.size
  }

  // It touches no other download, even one of the same file.
  claim every other: Text {
    other == id or identical(@entries.get(other), (old @entries).get(other))
  }

  var download = Download(origin.version.size, buffer, origin.held else 0)
  seat = download.join(link)
  dispatch(edit download, edit tx, id)
  @entries.put(id, Entry { origin, download })
  Place { id, seat }
}

// Which file a link has to open to join this download.
pub fn State.origin(self, id: Str) -> Origin {
  entry = @entries.get(id) else fail Refusal.no_such_download
  if entry.download.ledger.is_complete() { fail Refusal.no_such_download }
  entry.origin
}

// `version` is that of the file which the joining link has opened.
pub fn State.join(edit self, edit tx: Tx, id: Str, version: Version, link: LinkName) -> Place {
  // It takes the download's exact id and the same version of its file, and touches no other
  // download.
  claim if succeeds {
    result.id == id and (old @entries).get(id) is some(entry) and entry.origin.version == version
  }

  claim every other: Text {
    other == id or identical(@entries.get(other), (old @entries).get(other))
  }

  if version != @origin(id).version { fail Refusal.file_changed }
  edit download = @entries.at_to_edit(id).download
  place = Place { id, seat: download.join(link) }
  tx.wake_all(place.news())  // It may have replaced a connection.
  dispatch(edit download, edit tx, id)
  place
}

// For a connection that has ended. One that's already unseated, or replaced, changes no download.
pub fn State.unseat_and_drop_answers(edit self, edit tx: Tx, place: Place) {
  claim @keeps_ledgers_with_other_links(old self, place) and not @is_seated(place)
  claim every other: Place {
    @owed(other) == if other == place { [] } else { (old self).owed(other) }
  }

  @unanswered.remove(place)
  @unseat(edit tx, place)
}

// Takes a connection out of its download, but keeps the answers that it has yet to send.
pub fn State.unseat(edit self, edit tx: Tx, place: Place) {
  claim @keeps_ledgers_with_other_links(old self, place) and not @is_seated(place)

  if not @is_seated(place) { return }
  edit download = @entries.at_to_edit(place.id).download
  download.lose(place.seat.link)
  tx.wake_all(place.news())
  if download.is_deserted() {
    @entries.remove(place.id)
  } else {
    dispatch(edit download, edit tx, place.id)
  }
}

// Each download that has a link other than `place` stays, with all that's delivered and credited.
spec fn State.keeps_ledgers_with_other_links(self, before: State, place: Place) -> Bool {
  every id: Text {
    if before.entries.get(id) is some(was) {
      if id != place.id or any index, link in was.download.links {
        index != place.seat.link and link.status is not :lost
      } {
        @entries.get(id) is some(entry) and identical(entry.download.ledger, was.download.ledger)
      }
    }
  }
}

fn State.is_seated(self, place: Place) -> Bool {
  @entries.get(place.id) is some(entry) and entry.download.is_seated(place.seat)
}

fn State.link_at(self, place: Place) -> read Link {
  @entries.at(place.id).download.links[place.seat.link]
}

// Nothing is sent or counted once the file is complete, so every link gets the same summary.
pub fn State.is_running(self, place: Place) -> Bool {
  @is_seated(place) and not @entries.at(place.id).download.ledger.is_complete()
}

pub fn State.has_news(self, place: Place) -> Bool {
  not @is_running(place) or @link_at(place).has_unsent() or @unanswered.has(place)
}

pub fn State.take_range(edit self, place: Place) -> Range? {
  claim if result is some(range) {
    (old self).is_running(place)
      and @entries.get(place.id) is some(entry)
      and range.start >= (entry.origin.held else 0)
      and range.end
        <= entry.download.ledger.layout.start(entry.download.ledger.gap)
          + entry.download.ledger.buffer
  }

  // It counts as sent on this connection's link, and on no other.
  claim if result is some(range) {
    (was, download) = ((old @entries).at(place.id).download, @entries.at(place.id).download)
    every link: Size {
      download.bytes_sent_on(link) - was.bytes_sent_on(link)
        == if link == place.seat.link { range.size() } else { 0 }
    }
  }

  // An answer comes before any piece that its change made room for.
  claim result is none or (old self).owed(place).is_empty()

  if not @is_running(place) or @unanswered.has(place) { return none }
  @entries.at_to_edit(place.id).download.take_range(place.seat.link)
}

pub fn State.confirm(edit self, edit tx: Tx, place: Place, offset: Int) {
  // A connection that's lost or replaced earns nothing, and nor does one after the end.
  claim (old self).is_running(place) or identical(self, old self)

  // No other link's credit changes, in this download or another.
  claim every id: Text {
    if @entries.get(id) is some(entry) and (old @entries).get(id) is some(was) {
      every link: Size {
        (id == place.id and link == place.seat.link)
          or entry.download.credit_of(link) == was.download.credit_of(link)
      }
    }
  }

  if not @is_running(place) { return }
  edit download = @entries.at_to_edit(place.id).download
  download.confirm(place.seat.link, offset, Clock.monotonic())
  dispatch(edit download, edit tx, place.id)
}

pub fn State.set_buffer(edit self, edit tx: Tx, place: Place, buffer: Buffer) {
  // It's ignored once the file is complete, or the connection is lost or replaced.
  claim (old self).is_running(place) or (succeeds and identical(self, old self))

  // One that's refused leaves every download as it was, and isn't answered.
  claim if fails {
    @owed(place) == (old self).owed(place)
      and every id: Text { identical(@entries.get(id), (old @entries).get(id)) }
  }

  // It only fails if the first missing piece wouldn't fit, or the link has been silent for a
  // minute.
  claim if fails {
    ledger = (old @entries).at(place.id).download.ledger
    link = (old self).link_at(place)
    buffer < size_of(ledger.layout, ledger.gap)
      or any Clock.monotonic returned now { is_silent_for_a_minute(link, now) }
  }

  // Otherwise it becomes the whole download's buffer, and this connection owes one more answer.
  claim if succeeds and (old self).is_running(place) {
    @entries.at(place.id).download.ledger.buffer == buffer
      and @owed(place) == (old self).owed(place) + [buffer]
  }

  // It touches no other download, and no other connection's answers.
  claim every other: Text {
    other == place.id or identical(@entries.get(other), (old @entries).get(other))
  }

  claim every other: Place { other == place or @owed(other) == (old self).owed(other) }

  if not @is_running(place) { return }
  @fail_if_silent(place)  // A stream of these lines could keep its patience from running out.
  edit download = @entries.at_to_edit(place.id).download
  download.set_buffer(buffer)
  dispatch(edit download, edit tx, place.id)
  for index, link in download.links {
    // See `should_stop_waiting`.
    if link.flights.is_empty() { tx.wake_all(news_for(place.id, index)) }
  }

  @unanswered.get_or_insert(place, []).push(buffer)
  tx.wake_all(place.news())
}

// The changes of buffer that this connection has yet to answer, oldest first.
pub fn State.owed(self, place: Place) -> [Buffer] {
  buffers = @unanswered.get(place) else return []
  buffers
}

pub fn State.mark_answered(edit self, edit tx: Tx, place: Place, count: Size) {
  require 1 <= count <= @owed(place).size
  claim every other: Place {
    @owed(other) == (old self).owed(other)[if other == place { count } else { 0 }..]
  }

  edit buffers = @unanswered.at_to_edit(place)
  buffers.remove_range(0, count)
  if buffers.is_empty() { @unanswered.remove(place) }
  tx.wake_all(place.news())
}

// How long the connection may wait for a confirmation before it calls `time_out_or_dispatch`.
pub fn State.patience(self, place: Place) -> Duration? {
  if not @is_running(place) { return none }
  @link_at(place).patience(Clock.monotonic())
}

// Whether a wait that began with this patience should end early. A smaller buffer can take back all
// of a link's pieces, and then it has to start looking for one to rescue.
pub fn State.should_stop_waiting(self, place: Place, patience: Duration) -> Bool {
  not @is_running(place) or @link_at(place).has_gone_idle(patience)
}

pub fn State.time_out_or_dispatch(edit self, edit tx: Tx, place: Place) {
  claim if fails {
    link = (old @entries).at(place.id).download.links[place.seat.link]
    any Clock.monotonic returned now { is_silent_for_a_minute(link, now) }
  }

  if not @is_running(place) { return }
  @fail_if_silent(place)
  dispatch(edit @entries.at_to_edit(place.id).download, edit tx, place.id)
}

fn State.fail_if_silent(self, place: Place) {
  if @link_at(place).silence_left(Clock.monotonic()) <= 0s { fail Refusal.timed_out }
}

// The check on `fail_if_silent`: the link has had a piece for a minute, and confirmed nothing in
// that time.
spec fn is_silent_for_a_minute(link: Link, now: MonotonicTime) -> Bool {
  link.flights.first() is some(oldest)
    and oldest.given_at + 60s <= now
    and link.confirmed_at + 60s <= now
}

// Call this once the connection is no longer running.
pub fn State.summary(self, place: Place) -> Summary {
  require not @is_running(place)

  // It's the summary of this connection's download, which is complete.
  claim succeeds == @is_seated(place)
  claim if succeeds {
    download = @entries.at(place.id).download
    result.held == @entries.at(place.id).origin.held
      and result.contributions == download.summary()
      and (result.held else 0) + result.contributions.sum(each => each.useful)
        == download.ledger.layout.file_size
  }

  if not @is_seated(place) { fail Refusal.replaced }
  entry = @entries.at(place.id)
  Summary { held: entry.origin.held, contributions: entry.download.summary() }
}

fn dispatch(edit download: Download, edit tx: Tx, id: Str) {
  proved require not download.is_deserted()
  claim download.ledger.is_complete() or download.is_moving()
  claim identical(download.ledger, old download.ledger)

  download.dispatch(Clock.monotonic())
  for index, link in download.links {
    if link.has_unsent() or download.ledger.is_complete() { tx.wake_all(news_for(id, index)) }
  }
}
