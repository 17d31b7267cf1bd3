// What the server knows about one of the client's links.
import ./gauge { Gauge }
import ./protocol { LinkName }

pub const max_silence = 60s

// A probe is a piece that has a link to itself, which is the only kind that shows its round trip.
const probe_interval = 10s

// A link with nothing to carry hears no confirmations, so it looks this often for one to rescue.
pub const idle_check_interval = 100ms

// A stalled link keeps its flights, but nobody counts on them, and it's given no more until it
// confirms one.
pub type Status = active | stalled | lost

// A piece that's been given to a link, and that the client hasn't confirmed there.
pub data Flight {
  piece: Size,
  given_at: MonotonicTime,
  round_trip: Duration?,  // the link's at that time, if it had been measured
}

pub data Link {
  name: LinkName,
  // A link that reconnects keeps its name and its credit. This tells its connections apart.
  connection: Size = 0,
  status: Status = :active,
  // Oldest first, which is the order that they're sent and confirmed in.
  flights: List<Flight> = [],
  // How many of the flights have been handed to the connection.
  sent_flights: Size = 0,
  // All the bytes of the file that have been handed to this link's connections.
  sent_bytes: Size = 0,
  // Each of these is the distant past until it first happens on this connection.
  confirmed_at: MonotonicTime = MonotonicTime.distant_past(),
  probed_at: MonotonicTime = MonotonicTime.distant_past(),
  gauge: Gauge = Gauge(),
}

pub fn Link.is_active(self) -> Bool { @status is :active }

pub fn Link.has_unsent(self) -> Bool { @sent_flights < @flights.size }

pub fn Link.carries(self, piece: Size) -> Bool { @flights.any(flight => flight.piece == piece) }

// Whether the download is counting on this link for the piece.
pub fn Link.is_carrier_of(self, piece: Size) -> Bool { @is_active() and @carries(piece) }

pub fn Link.needs_probe(self, now: MonotonicTime) -> Bool { @flights.is_empty() and @is_stale(now) }

fn Link.is_stale(self, now: MonotonicTime) -> Bool { now - @probed_at >= probe_interval }

// How many more pieces it can be given now.
pub fn Link.room(self) -> Size {
  claim if @flights.is_empty() { result > 0 }

  if @is_emptying() { 0 } else { max(@gauge.allowance - @flights.size, 0) }
}

// A busy link that's due for a probe has to empty first. That begins at its next confirmation, so
// until then it can still use new room.
fn Link.is_emptying(self) -> Bool {
  @is_stale(@confirmed_at) and @flights.first() is some(oldest) and oldest.given_at < @confirmed_at
}

// When the first `count` flights should all have been confirmed. A link that's overdue is expected
// to need as long again, so it looks worse the longer it's silent.
pub fn Link.arrival_of_first(self, count: Size, now: MonotonicTime) -> MonotonicTime {
  var arrival = @confirmed_at
  for flight in @flights[..count] {
    arrival = @gauge.arrival(flight.given_at, arrival)
    if arrival < now { arrival = now + (now - arrival) }
  }

  arrival
}

// How long ago the oldest flight should have been confirmed. It's negative before then.
pub fn Link.lateness(self, now: MonotonicTime) -> Duration {
  now - @gauge.arrival(@flights[0].given_at, @confirmed_at)
}

// When a piece should be confirmed if the link is given it now.
pub fn Link.next_arrival(self, now: MonotonicTime) -> MonotonicTime {
  @gauge.arrival(now, @arrival_of_first(@flights.size, now))
}

// Until a piece is confirmed, the gauge only has a guess.
fn Link.is_measured(self) -> Bool { @confirmed_at > MonotonicTime.distant_past() }

pub fn Link.new_flight(self, piece: Size, now: MonotonicTime) -> Flight {
  Flight { piece, given_at: now, round_trip: if @is_measured() { @gauge.round_trip } else { none } }
}

pub fn Link.give(edit self, piece: Size, now: MonotonicTime) {
  @flights.push(@new_flight(piece, now))
}

// The connection starts on the next flight. A probe only counts from here, since until now a
// smaller buffer could take it back.
pub fn Link.mark_sent(edit self, bytes: Size) {
  given_at = @flights[@sent_flights].given_at
  if @sent_flights == 0 and @confirmed_at <= given_at { @probed_at = given_at }
  @sent_flights += 1
  @sent_bytes += bytes
}

// Takes back the pieces from `first` on, unless the connection has started on them.
pub fn Link.withdraw_from(edit self, first: Size) {
  unsent = @flights.split_off(@sent_flights)
  @flights.append(unsent.filter(flight => flight.piece < first))
}

// Removes the oldest flight, which the client has just confirmed, and returns its piece.
pub fn Link.land(edit self, now: MonotonicTime) -> Size {
  claim result == (old @flights)[0].piece and @flights == (old @flights)[1..]
  claim @sent_flights == old @sent_flights - 1 and @sent_bytes == old @sent_bytes and @is_active()

  @gauge.record(@flights[0].given_at, @confirmed_at, now, @flights.size)
  @confirmed_at = now
  @status = :active
  @sent_flights -= 1
  @flights.remove(0).piece
}

// How much longer the link may confirm nothing. One that has nothing to confirm isn't at fault.
pub fn Link.silence_left(self, now: MonotonicTime) -> Duration {
  oldest = @flights.first() else return max_silence
  max(oldest.given_at, @confirmed_at) + max_silence - now
}

// How long the link's connection may wait for a confirmation before it checks on the download.
pub fn Link.patience(self, now: MonotonicTime) -> Duration {
  if @flights.is_empty() { idle_check_interval } else { @silence_left(now) }
}

// Whether the link has lost all of its pieces since `patience` returned this. An idle link's is
// `idle_check_interval`, so a longer one was a busy link's. A shorter one soon runs out anyway.
pub fn Link.has_gone_idle(self, patience: Duration) -> Bool {
  was_busy = patience > idle_check_interval
  was_busy and @flights.is_empty()
}
