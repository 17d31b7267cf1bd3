// Measures a link from the times at which its pieces are confirmed.
//
// A link is described by two times, since a satellite link is slow to answer but quick to deliver
// each further piece, and a narrow line is the other way round.

// What's assumed until a link's first piece is confirmed.
const first_guess = 100ms

// A link is given enough to stay busy through a late confirmation or two.
const jitter_margin = 50ms
const min_allowance = 2

// A shorter time than this reads as none at all.
const clock_tick = 1us

pub type Gauge {
  // How long a piece takes to be confirmed when there's none ahead of it.
  pub readonly round_trip: Duration = first_guess,
  // The time between pieces when the link is kept busy.
  pub readonly pace: Duration where it > 0s = first_guess,
  // How many unconfirmed pieces the link may hold. More would only queue up, where a quicker link
  // couldn't take them.
  pub readonly allowance: Int where it >= min_allowance = min_allowance,
}

pub fn Gauge.new() -> Gauge { Gauge {} }

// When a piece should be confirmed, if the one ahead of it is confirmed at `previous`.
pub fn Gauge.arrival(self, given_at: MonotonicTime, previous: MonotonicTime) -> MonotonicTime {
  max(given_at + @round_trip, previous + @pace)
}

// Learns from a piece that was confirmed just now, when the link held `load` pieces.
pub fn Gauge.record(
  edit self,
  given_at: MonotonicTime,
  previous: MonotonicTime,
  now: MonotonicTime,
  load: Size,
) {
  elapsed = max(now - given_at, clock_tick)
  if previous <= given_at {
    // It had the link to itself.
    @round_trip = elapsed
    @pace = min(@pace, elapsed)
  } else {
    // A long spacing says nothing against a link that had no piece waiting.
    spacing = max(now - previous, clock_tick)
    was_queued = given_at + @round_trip <= previous + @pace

    // Confirmations often come in bursts, so this averages over about one load.
    if was_queued or spacing < @pace { @pace += (spacing - @pace) / load.clamp(4, 32) }
    @round_trip = max(min(@round_trip, elapsed), @pace)
  }

  // It grows by one piece at a time, so that a lucky burst can't flood the link.
  @allowance = min(@allowance + 1, (@round_trip * 2 + jitter_margin) / @pace + min_allowance)
}
