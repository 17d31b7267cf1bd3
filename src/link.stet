// What the server knows about one of the client's links.
import ./gauge { Gauge }
import ./protocol { LinkName }

const max_silence = 60s

pub type Status = active | lost

// A piece that's been given to a link, and that the client hasn't confirmed there.
pub data Flight { piece: Size, given_at: MonotonicTime }

pub data Link {
  name: LinkName,
  // A link that reconnects keeps its name and its credit. This tells its connections apart.
  connection: Size = 0,
  status: Status = :active,
  // Oldest first, which is the order that they're sent and confirmed in.
  flights: List<Flight> = [],
  // How many of the flights have been handed to the connection.
  sent_flights: Size = 0,
  // All the bytes of the file that have been handed to this link's connections.
  sent_bytes: Size = 0,
  confirmed_at: MonotonicTime = MonotonicTime.distant_past(),
  gauge: Gauge = Gauge(),
}

pub fn Link.is_active(self) -> Bool { @status is :active }

pub fn Link.has_unsent(self) -> Bool { @sent_flights < @flights.size }

pub fn Link.carries(self, piece: Size) -> Bool { @flights.any(flight => flight.piece == piece) }

// Removes the oldest flight, which the client has just confirmed, and returns its piece.
pub fn Link.land(edit self, now: MonotonicTime) -> Size {
  @gauge.record(@flights[0].given_at, @confirmed_at, now, @flights.size)
  @confirmed_at = now
  @sent_flights -= 1
  @flights.remove(0).piece
}

// How much longer the link may confirm nothing. One that has nothing to confirm isn't at fault.
pub fn Link.silence_left(self, now: MonotonicTime) -> Duration {
  oldest = @flights.first() else return max_silence
  max(oldest.given_at, @confirmed_at) + max_silence - now
}
