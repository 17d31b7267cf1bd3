// The rule for a rescue. A link is rescued when that's worthwhile and it holds up the rest. It's
// then marked as stalled, which offers all of its pieces to the others. Its later pieces are stuck
// behind the gap, so rescuing them one at a time would cost a round trip for each.
//
// Of the active links, a *carrier* is one that carries the gap, and a *rescuer* is any other.
import ./link { Link }

// TCP takes about this long to resend a lost packet, which isn't worth a rescue. One resend delays
// the gap and the pieces behind it, and on a near link it takes many round trips. So
// `is_much_slower`, `is_backed_up` and `has_slowed` each allow for it.
const resend_time = 200ms

// A link that has recovered from a long stall may still look very slow. So once a piece is this
// late, any idle link is worth a try.
const max_lateness = 5s

// There are three reasons for a rescue. One of them has to hold for every carrier.
pub fn is_worthwhile(links: [Link], gap: Size, now: MonotonicTime) -> Bool {
  claim if links.any(link => is_carrier(link, gap)) {
    result
      == (has_quicker_link(links, gap, now)
        or is_long_overdue(links, gap, now)
        or has_relief(links, gap, now))
  }

  // There's always another link to take over.
  claim if result and links.any(link => is_carrier(link, gap)) {
    any other in links { other.is_active() and not other.carries(gap) }
  }

  if_rescued = soonest_rescue(links, gap, now) else return false

  // This runs for every confirmation, so the links before the first carrier are only searched once.
  first = links.find_where(link => link.is_carrier_of(gap)) else return false
  rest = links[first..]
  all_carriers(rest, gap, link => is_much_slower(link, gap, if_rescued, now))
    or (has_idle_link(links) and all_carriers(rest, gap, link => is_very_late(link, now)))
    or all_carriers(rest, gap, link => is_backed_up(link, if_rescued, now))
}

// Marks each link that holds up the rest as stalled. `waiting` is how many pieces need a link.
//
// A carrier holds up the rest once nothing else can be sent. Behind one that has slowed, that may
// never happen: the gap creeps on, and the few pieces that this lets in may always be waiting for
// one narrow link, while the others have nothing to do. So then it's enough that a rescuer has room
// for them all.
pub fn stall_holdups(edit links: [Link], gap: Size, waiting: Size) {
  claim links.size == old links.size and every index, was in old links {
    links[index]
      == if is_holdup(old links, was, gap, waiting) {
        Link { ..was, status: :stalled }
      } else {
        was
      }
  }

  has_spare_room = links.any(link => is_rescuer(link, gap) and link.room() >= waiting)
  for edit link in links {
    if link.is_carrier_of(gap) and (waiting == 0 or (has_spare_room and has_slowed(link))) {
      link.status = :stalled
    }
  }
}

fn is_rescuer(link: Link, gap: Size) -> Bool { link.is_active() and not link.is_carrier_of(gap) }

fn all_carriers(links: [Link], gap: Size, is_so: fn(Link) -> Bool) -> Bool {
  links.all(link => not link.is_carrier_of(gap) or is_so(link))
}

fn has_idle_link(links: [Link]) -> Bool {
  links.any(link => link.is_active() and link.flights.is_empty())
}

// When the best rescuer should deliver the gap, or none if there's no rescuer.
fn soonest_rescue(links: [Link], gap: Size, now: MonotonicTime) -> MonotonicTime? {
  claim if result is some(time) {
    any link in links { is_rescuer(link, gap) and link.next_arrival(now) == time }
  }

  claim every link in links {
    if is_rescuer(link, gap) { result is some(time) and time <= link.next_arrival(now) }
  }

  var soonest: MonotonicTime? = none
  for link in links {
    if not is_rescuer(link, gap) { continue }
    arrival = link.next_arrival(now)
    soonest = min(soonest else arrival, arrival)
  }

  soonest
}

// The first reason: a rescuer should deliver the gap in well under half the time.
fn is_much_slower(carrier: Link, gap: Size, if_rescued: MonotonicTime, now: MonotonicTime) -> Bool {
  position = carrier.flights.find_where(flight => flight.piece == gap) else panic("not a carrier")
  carrier.arrival_of_first(position + 1, now) - now > (if_rescued - now) * 2 + resend_time
}

// The second, which only counts while another link is idle.
fn is_very_late(carrier: Link, now: MonotonicTime) -> Bool { carrier.lateness(now) >= max_lateness }

// The third: it has slowed, and should still be delivering well after a rescuer's next piece. Each
// of its pieces would hold up the rest in turn, so they're judged together, though none may do so
// for long.
fn is_backed_up(carrier: Link, if_rescued: MonotonicTime, now: MonotonicTime) -> Bool {
  has_slowed(carrier)
    and carrier.arrival_of_first(carrier.flights.size, now) - if_rescued > resend_time
}

// A link is only given about two round trips' worth of pieces. So one that's still confirming them
// after four is slower than it was. Its pace would show that too, but follows slowly, and swings
// when confirmations come in bursts.
fn has_slowed(link: Link) -> Bool {
  claim result == is_slower_than_it_was(link)

  link.flights.first() is some(oldest)
    and oldest.round_trip is some(round_trip)
    and link.confirmed_at - oldest.given_at > round_trip * 4 + resend_time
}

// The rest is the rule as the claims state it. It has its own words and numbers, so that a slip in
// the code above can't change both.

spec fn is_carrier(link: Link, piece: Size) -> Bool { link.is_active() and link.carries(piece) }

// The check on `stall_holdups`.
pub spec fn is_holdup(links: [Link], link: Link, piece: Size, waiting: Int) -> Bool {
  is_carrier(link, piece)
    and (waiting == 0
      or (is_slower_than_it_was(link) and any other in links {
        other.is_active() and not other.carries(piece) and other.room() >= waiting
      }))
}

spec fn arrival_of(link: Link, piece: Size, now: MonotonicTime) -> MonotonicTime {
  position = link.flights.find_where(flight => flight.piece == piece)
    else return MonotonicTime.distant_future()

  link.arrival_of_first(position + 1, now)
}

// The check on `is_much_slower`.
spec fn has_quicker_link(links: [Link], piece: Size, now: MonotonicTime) -> Bool {
  any other in links {
    other.is_active() and not other.carries(piece) and every link in links {
      if is_carrier(link, piece) {
        arrival_of(link, piece, now) - now > (other.next_arrival(now) - now) * 2 + 200ms
      }
    }
  }
}

// The check on `is_very_late`.
spec fn is_long_overdue(links: [Link], piece: Size, now: MonotonicTime) -> Bool {
  links.any(link => link.is_active() and link.flights.is_empty()) and every link in links {
    if is_carrier(link, piece) { link.lateness(now) >= 5s }
  }
}

// The check on `has_slowed`.
spec fn is_slower_than_it_was(link: Link) -> Bool {
  not link.flights.is_empty()
    and link.flights[0].round_trip is some(round_trip)
    and link.confirmed_at - link.flights[0].given_at > round_trip * 4 + 200ms
}

// The check on `is_backed_up`.
spec fn has_relief(links: [Link], piece: Size, now: MonotonicTime) -> Bool {
  any other in links {
    other.is_active() and not other.carries(piece) and every link in links {
      if is_carrier(link, piece) {
        is_slower_than_it_was(link)
          and link.arrival_of_first(link.flights.size, now) - other.next_arrival(now) > 200ms
      }
    }
  }
}
