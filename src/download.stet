// One download and its rules. It uses no port: the caller passes the time, and does the sending.
import ./layout { Layout, Range }
import ./ledger { Credit, Ledger, size_of }
import ./link { Flight, Link }
import ./protocol { Buffer, Contribution, LinkName, Refusal }
import ./rescue
import ./schedule { Assignment }

const max_links = 32

// A connection's place in a download.
pub data Seat { link: Size, connection: Size }

pub type Download { pub readonly ledger: Ledger, pub readonly links: List<Link> = [] }
  claim @links.size == @ledger.credits.size
  // No link is ever about to send a piece that the client has no room for. One that's already sent
  // may be beyond a buffer that has shrunk since.
  claim every link in @links {
    every at, flight in link.flights {
      flight.piece < @ledger.layout.piece_count
        and (at < link.sent_flights or fits(@ledger, flight.piece))
    }
  }
  // A stalled link always has a piece whose confirmation would bring it back, and that fits in any
  // buffer.
  claim every link in @links {
    if link.status is :stalled { link.flights.any(flight => flight.piece <= @ledger.gap) }
  }
  // A link is never credited with more than it was sent, so the summary has no negative count.
  claim every index, link in @links {
    link.sent_flights <= link.flights.size
      and @ledger.credits[index].useful
          + @ledger.credits[index].duplicate
          + bytes_in(@ledger.layout, link.flights[..link.sent_flights])
        <= link.sent_bytes
  }
  // Only a confirmation delivers a piece or changes a credit, and a new link starts with none.
  claim every method except [confirm] {
    @ledger.layout == old @ledger.layout
      and every piece: Size {
        @ledger.is_confirmed(piece) == (old @ledger).is_confirmed(piece)
      }
      and every index: Size { @credit_of(index) == (old self).credit_of(index) }
  }
  claim every method except [set_buffer] { @ledger.buffer == old @ledger.buffer }
  // Only sending changes what a link has been sent, so that's kept through a loss or a reconnect.
  claim every method except [take_range] {
    every index: Size { @bytes_sent_on(index) == (old self).bytes_sent_on(index) }
  }
  // A connection only counts as probed once it's been sent a piece. So nothing that's planned or
  // taken back, and no change of buffer, can put off measuring it.
  claim every method except [join, take_range] {
    @links.size == old @links.size
      and every index, was in old @links { @links[index].probed_at == was.probed_at }
  }
  // Only a dispatch gives a link a piece, or gives up on one.
  claim every method except [dispatch, rescue_gap, assign_waiting] {
    every index, link in @links {
      was = (old @links).get(index) else Link { name: link.name }
      link.flights.all(flight => was.flights.has(flight))
        and if link.status is :stalled { was.status is :stalled }
    }
  }

pub spec fn Download.credit_of(self, index: Size) -> Credit {
  @ledger.credits.get(index) else Credit {}
}

pub spec fn Download.bytes_sent_on(self, index: Size) -> Int {
  @links.get(index)?.sent_bytes else 0
}

spec fn bytes_in(layout: Layout, flights: [Flight]) -> Int {
  flights.sum(flight => size_of(layout, flight.piece))
}

spec fn fits(ledger: Ledger, piece: Int) -> Bool {
  piece < ledger.layout.piece_count and piece < ledger.gap + ledger.window()
}

pub fn Download.new(file_size: Size, buffer: Buffer, held: Size = 0) -> Download {
  require held <= file_size
  claim result.ledger.layout.file_size == file_size and result.ledger.buffer == buffer
  claim result.ledger.layout.held == held
  claim every piece: Size { not result.ledger.is_confirmed(piece) }

  Download { ledger: Ledger(file_size, buffer, held) }
}

// A name that's already here takes over from its old connection, since a client usually notices a
// dead link before the server does.
pub fn Download.join(edit self, name: LinkName) -> Seat fails Refusal {
  claim @links.size >= old @links.size  // Even a link with no credit keeps its line in the summary.
  claim if fails { identical(self, old self) }
  claim if succeeds { @is_seated(result) and @links[result.link].name == name }
  claim succeeds == (old @links.size < 32 or (old @links).any(link => link.name == name))

  if @links.find_where(link => link.name == name) is some(index) {
    edit link = @links[index]
    link = Link { name, connection: link.connection + 1, sent_bytes: link.sent_bytes }
    return Seat { link: index, connection: link.connection }
  }

  if @links.size >= max_links { fail Refusal.too_many_links }
  seat = Seat { link: @links.size, connection: 0 }
  @links.push(Link { name })
  @ledger.add_link()
  seat
}

// Returns false once the seat's connection has been lost or replaced.
pub fn Download.is_seated(self, seat: Seat) -> Bool {
  link = @links[seat.link]
  link.connection == seat.connection and link.status is not :lost
}

pub fn Download.lose(edit self, index: Size) {
  // Nothing is taken as delivered, and the link keeps no piece from the others.
  claim identical(@ledger, old @ledger)
  claim not @links[index].is_active()

  edit link = @links[index]
  link.status = :lost
  link.flights.clear()
  link.sent_flights = 0
}

pub fn Download.set_buffer(edit self, buffer: Buffer) fails Refusal {
  claim if fails { identical(self, old self) } else { @ledger.buffer == buffer }

  // It's only refused if a piece that may still have to be sent wouldn't fit.
  claim succeeds == every piece: Size {
    piece < @ledger.gap or size_of(@ledger.layout, piece) <= buffer
  }

  // What has been sent can still be confirmed, and no link is lost or brought back.
  claim @links.size == old @links.size and every index, was in old @links {
    link = @links[index]
    link.flights[..link.sent_flights] == was.flights[..was.sent_flights]
      and (link.connection, link.status, link.confirmed_at)
        == (was.connection, was.status, was.confirmed_at)
  }

  @ledger.set_buffer(buffer)
  end = @ledger.window_end()
  for edit link in @links { link.withdraw_from(end) }
}

pub fn Download.is_deserted(self) -> Bool { @links.all(link => link.status is :lost) }

spec fn is_on_its_way(links: [Link], piece: Int) -> Bool {
  any link in links {
    link.is_active() and any flight in link.flights { flight.piece == piece }
  }
}

// Says of each piece in `first..end` whether an active link carries it.
fn on_their_way(links: [Link], first: Size, end: Size) -> List<Bool> {
  claim result.size == end - first
  claim every piece in first..end { result[piece - first] == is_on_its_way(links, piece) }

  var marks = List.filled(end - first, false)
  for index, link in links {
    if not link.is_active() { continue }
    for at, flight in link.flights {
      invariant every piece in first..end {
        marks[piece - first]
          == (is_on_its_way(links[..index], piece)
            or any each in link.flights[..at] { each.piece == piece })
      }

      if first <= flight.piece < end { marks[flight.piece - first] = true }
    }
  }

  marks
}

// The pieces that need a link, in order. This is worked out afresh each time, so there's no queue
// for a lost link's pieces to be left out of.
fn Download.waiting(self) -> List<Size> {
  claim every piece: Size { result.has(piece) == @needs_link(piece) }
  claim result == unserved(@ledger, @links, @ledger.window_end())
  claim schedule.is_rising(result)

  first = @ledger.gap
  end = @ledger.window_end()
  is_carried = on_their_way(@links, first, end)
  var pieces = List<Size>()
  for piece in first..end {
    invariant every each: Size { pieces.has(each) == (each < piece and @needs_link(each)) }

    if not is_carried[piece - first] and not @ledger.is_confirmed(piece) { pieces.push(piece) }
  }

  pieces
}

spec fn Download.needs_link(self, piece: Size) -> Bool {
  fits(@ledger, piece) and not @ledger.is_confirmed(piece) and not is_on_its_way(@links, piece)
}

// The undelivered pieces before `end` that no active link carries, most urgent first.
spec fn unserved(ledger: Ledger, links: [Link], end: Size) -> [Size] {
  if end <= ledger.gap { return [] }
  piece = end - 1
  is_served = ledger.is_confirmed(piece) or is_on_its_way(links, piece)
  unserved(ledger, links, piece) + if is_served { [] } else { [piece] }
}

// Whether `after` is `before` with each waiting piece given to the link that should deliver it
// soonest.
spec fn is_dealt(ledger: Ledger, before: [Link], after: [Link], now: MonotonicTime) -> Bool {
  any assignments: List<Assignment> {
    schedule.is_soonest_first(
      before,
      unserved(ledger, before, ledger.window_end()),
      assignments,
      now,
    ) and is_given(before, after, assignments, now)
  }
}

spec fn is_given(
  before: [Link],
  after: [Link],
  assignments: [Assignment],
  now: MonotonicTime,
) -> Bool {
  after.size == before.size and every index, link in before {
    after[index].flights == link.flights + new_flights(assignments, index, link, now)
  }
}

spec fn new_flights(
  assignments: [Assignment],
  index: Size,
  link: Link,
  now: MonotonicTime,
) -> [Flight] {
  last = assignments.last() else return []
  new_flights(assignments[..assignments.size - 1], index, link, now)
    + if last.link == index { [link.new_flight(last.piece, now)] } else { [] }
}

spec fn Download.is_held_up_by(self, link: Link) -> Bool {
  waiting = unserved(@ledger, @links, @ledger.window_end()).size
  rescue.is_holdup(@links, link, @ledger.gap, waiting)
}

// The links as they are once any that's due for a rescue has been marked as stalled.
spec fn Download.after_rescue(self, now: MonotonicTime) -> [Link] {
  is_due = rescue.is_worthwhile(@links, @ledger.gap, now)
  @links.map(link => if is_due and @is_held_up_by(link) {
    Link { ..link, status: :stalled }
  } else {
    link
  })
}

pub spec fn Download.is_moving(self) -> Bool {
  any link in @links { link.status is not :lost and not link.flights.is_empty() }
}

// No new flight is of a piece that's been delivered, or that another active link carries.
spec fn gives_no_copies(ledger: Ledger, before: [Link], after: [Link]) -> Bool {
  after.size == before.size and every index, link in after {
    every at in before[index].flights.size..link.flights.size {
      piece = link.flights[at].piece
      link.is_active() and not ledger.is_confirmed(piece) and every other_index, other in after {
        every other_at, flight in other.flights {
          if other.is_active() and flight.piece == piece { other_index == index and other_at == at }
        }
      }
    }
  }
}

// Hands out what can be sent now. Call it after a join, a loss, a confirmation or a change of
// buffer, and when a link's patience runs out.
pub fn Download.dispatch(edit self, now: MonotonicTime) {
  claim identical(@ledger, old @ledger)

  // The download is never left standing still while it has a link.
  claim @ledger.is_complete() or (old self).is_deserted() or @is_moving()

  // A link is only given up on when it holds up the rest, and another link can take over.
  claim every index, link in old @links {
    if @links[index].status != link.status {
      (old self).is_held_up_by(link) and any other in @links { other.is_active() }
    }
  }

  // Such a link is given up on whenever a rescue is worth it.
  claim every index, link in (old self).after_rescue(now) { @links[index].status == link.status }

  // Each piece then goes to the link that should deliver it soonest.
  claim is_dealt(@ledger, (old self).after_rescue(now), @links, now)
  claim gives_no_copies(@ledger, old @links, @links)

  @rescue_gap(now)
  @assign_waiting(now)
}

fn Download.rescue_gap(edit self, now: MonotonicTime) {
  claim identical(@ledger, old @ledger) and @is_deserted() == (old self).is_deserted()
  claim @links == (old self).after_rescue(now)

  gap = @ledger.gap
  if rescue.is_worthwhile(@links, gap, now) {
    rescue.stall_holdups(edit @links, gap, @waiting().size)
  }
}

fn Download.assign_waiting(edit self, now: MonotonicTime) {
  claim identical(@ledger, old @ledger)
  claim @ledger.is_complete() or (old self).is_deserted() or @is_moving()
  claim is_dealt(@ledger, old @links, @links, now)
  claim gives_no_copies(@ledger, old @links, @links)

  prove @ledger.is_complete() or @is_moving() or @needs_link(@ledger.gap)
  assignments = schedule.plan(@links, @waiting(), now)

  // If nothing is moving, every link that's left is active and idle, so one is given a piece.
  prove if not @is_moving() and not @is_deserted() {
    @links.any(link => link.is_active()) and schedule.are_idle(@links)
  }

  // So it's moving already, or will be after the first assignment.
  prove @ledger.is_complete() or @is_deserted() or @is_moving() or not assignments.is_empty()
  prove every i in 0..assignments.size {
    every j in 0..i { assignments[j].piece < assignments[i].piece }
  }

  for at, assignment in assignments {
    // Giving a piece never stops a link.
    invariant if at > 0 or (old self).is_moving() { @is_moving() }
    invariant is_given(old @links, @links, assignments[..at], now)
    invariant gives_no_copies(@ledger, old @links, @links)
    invariant every each in assignments[at..] { not is_on_its_way(@links, each.piece) }

    @links[assignment.link].give(assignment.piece, now)
  }
}

// Returns the next range that this link's connection should send.
pub fn Download.take_range(edit self, index: Size) -> Range? {
  // It has no byte that the client held, and ends within a buffer's length of the first one that
  // the client hasn't confirmed.
  claim if result is some(range) {
    range.start >= @ledger.layout.held
      and range.end <= @ledger.layout.start(@ledger.gap) + @ledger.buffer
  }

  claim (result is not none) == (old @links)[index].has_unsent()
  claim identical(@ledger, old @ledger)

  // It's the link's next piece, and counts as sent on this link alone.
  claim if result is some(range) {
    range
      == @ledger.layout.range((old @links)[index].flights[(old @links)[index].sent_flights].piece)
  }

  claim every other: Size {
    @bytes_sent_on(other) - (old self).bytes_sent_on(other)
      == if other == index and result is some(range) { range.size() } else { 0 }
  }

  edit link = @links[index]
  flight = try link.flights.get(link.sent_flights)
  range = @ledger.layout.range(flight.piece)
  link.mark_sent(range.size())
  range
}

// The client has received the piece at `offset`, which has to be the oldest one sent on this link.
pub fn Download.confirm(edit self, index: Size, offset: Int, now: MonotonicTime) fails Refusal {
  claim if fails { identical(self, old self) } else { @links[index].is_active() }
  claim @ledger.layout == old @ledger.layout
  claim succeeds
    == ((old @links)[index].sent_flights > 0
      and @ledger.layout.start((old @links)[index].flights[0].piece) == offset)
  claim if succeeds { @ledger.is_confirmed((old @links)[index].flights[0].piece) }
  claim every other, credit in old @ledger.credits {
    other == index or @ledger.credits[other] == credit
  }

  // The piece is useful if no link had confirmed it before, and otherwise it's a duplicate.
  claim if succeeds {
    piece = (old @links)[index].flights[0].piece
    size = size_of(@ledger.layout, piece)
    (was, credit) = ((old @ledger).credits[index], @ledger.credits[index])
    if (old @ledger).is_confirmed(piece) {
      credit.useful == was.useful and credit.duplicate == was.duplicate + size
    } else {
      credit.useful == was.useful + size and credit.duplicate == was.duplicate
    }
  }

  // Only a piece that this link was carrying, and that the client named, becomes confirmed.
  claim every piece: Size {
    if @ledger.is_confirmed(piece) != (old @ledger).is_confirmed(piece) {
      (old @links)[index].carries(piece) and @ledger.layout.start(piece) == offset
    }
  }

  edit link = @links[index]
  if link.sent_flights == 0 or @ledger.layout.start(link.flights[0].piece) != offset {
    fail Refusal.bad_confirmation
  }

  spec sent = link.flights[..link.sent_flights]
  piece = link.land(now)
  prove bytes_in(@ledger.layout, sent)
    == size_of(@ledger.layout, piece) + bytes_in(@ledger.layout, sent[1..])
  @ledger.confirm(index, piece)
}

pub fn Download.summary(self) -> List<Contribution> {
  claim never panics
  claim result.size == @links.size
  claim every index, each in result {
    each.link == @links[index].name
      and each.useful == @ledger.credits[index].useful
      and each.duplicate == @ledger.credits[index].duplicate
      and each.useful + each.duplicate + each.unconfirmed == @links[index].sent_bytes
  }

  claim if @ledger.is_complete() {
    @ledger.layout.held + result.sum(each => each.useful) == @ledger.layout.file_size
  }

  var contributions = List<Contribution>()
  for index, credit in @ledger.credits {
    link = @links[index]
    contributions.push(Contribution {
      link: link.name,
      useful: credit.useful,
      duplicate: credit.duplicate,
      unconfirmed: link.sent_bytes - credit.useful - credit.duplicate,
    })
  }

  contributions
}
