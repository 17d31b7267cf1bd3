// Decides which link gets which piece. It only proposes, and download.stet keeps the rules.
import ./link { Link }

// TCP takes about this long to resend a lost packet, which isn't worth a rescue.
const rescue_margin = 200ms

// A link that has recovered from a long stall may still look very slow. So once a piece is this
// late, any idle link is worth a try.
const max_lateness = 5s

pub data Assignment { piece: Size, link: Size }

// An active link, partway through a plan.
data Bid {
  link: Size,
  arrival: MonotonicTime,  // of the next piece, if this link were to carry it
  room: Size,
  needs_probe: Bool,
}

// Each bid is an active link's, and allows for the pieces that the link has won.
spec fn are_current(bids: [Bid], links: [Link], picks: [Size], now: MonotonicTime) -> Bool {
  every bid in bids {
    won = picks.count_of(bid.link)
    bid.link < links.size
      and links[bid.link].is_active()
      and bid.arrival == arrival_behind(links[bid.link], won, now)
      and bid.room == max(links[bid.link].room() - won, 0)
      and bid.needs_probe == (won == 0 and links[bid.link].needs_probe(now))
      and (bid.room > 0 or not bid.needs_probe)
  }
}

// Each active link has exactly one bid.
spec fn is_one_each(bids: [Bid], links: [Link]) -> Bool {
  (every i in 0..bids.size {
    every j in 0..i { bids[j].link < bids[i].link }
  })
    and every index, link in links {
      if link.is_active() {
        any bid in bids { bid.link == index }
      }
    }
}

pub spec fn is_rising(pieces: [Size]) -> Bool {
  every i in 0..pieces.size {
    every j in 0..i { pieces[j] < pieces[i] }
  }
}

pub spec fn are_idle(links: [Link]) -> Bool {
  every link in links {
    if link.is_active() { link.flights.is_empty() }
  }
}

fn bids_of(links: [Link], now: MonotonicTime) -> List<Bid> {
  claim is_one_each(result, links) and are_current(result, links, [], now)
  claim if links.any(link => link.is_active()) { not result.is_empty() }
  claim if are_idle(links) {
    every bid in result { bid.room > 0 }
  }

  var bids = List<Bid>()
  for index, link in links {
    invariant every bid in bids { bid.link < index }

    if not link.is_active() { continue }
    bids.push(Bid {
      link: index,
      arrival: link.next_arrival(now),
      room: link.room(),
      needs_probe: link.needs_probe(now),
    })
  }

  bids
}

fn soonest(bids: [Bid]) -> Size? {
  claim (result is none) == bids.is_empty()
  claim if result is some(best) {
    every bid in bids { bids[best].arrival <= bid.arrival }
  }

  bids.find_min_by(bid => bid.arrival)
}

// Goes through the waiting pieces in order, and picks the link on which each would arrive soonest.
// If that link has no room yet, the piece is left for a later plan. So a slow link is given a piece
// from further ahead, which arrives about when it's needed, or nothing if the buffer is too short.
pub fn plan(links: [Link], waiting: [Size], now: MonotonicTime) -> List<Assignment> {
  claim is_soonest_first(links, waiting, result, now)
  claim every each in result {
    waiting.has(each.piece) and each.link < links.size and links[each.link].is_active()
  }

  // No piece is given twice.
  claim if is_rising(waiting) {
    every i in 0..result.size {
      every j in 0..i { result[j].piece < result[i].piece }
    }
  }

  // A piece isn't left waiting when every link is idle.
  claim if not waiting.is_empty() and links.any(link => link.is_active()) and are_idle(links) {
    not result.is_empty()
  }

  var bids = bids_of(links, now), assignments = List<Assignment>()
  spec first_bids = bids
  spec var picks = List<Size>()
  for position, piece in waiting {
    invariant picks.size == position
      and is_one_each(bids, links)
      and are_current(bids, links, picks, now)
    invariant are_best(links, waiting, picks, now)
      and assignments == handed_out(links, waiting, picks, now)
    invariant if is_rising(waiting) {
      (every each in assignments {
        every later in waiting[position..] { each.piece < later }
      })
        and every i in 0..assignments.size {
          every j in 0..i { assignments[j].piece < assignments[i].piece }
        }
    }

    invariant if position == 0 { bids == first_bids }
    invariant if position > 0 and are_idle(links) { not assignments.is_empty() }

    if bids.all(bid => bid.room == 0) { break }

    // A link that never wins would never be measured, so now and then it gets the least urgent
    // piece.
    probe = if position == waiting.size - 1 {
      bids.find_where(bid => bid.needs_probe)
    } else {
      none
    }

    edit winner = bids[probe else soonest(bids) else panic("a link has room")]
    spec picks = picks + [winner.link]
    winner.arrival = links[winner.link].gauge.arrival(now, winner.arrival)
    if winner.room > 0 {
      winner.room -= 1
      winner.needs_probe = false
      assignments.push(Assignment { piece, link: winner.link })
    }
  }

  prove explains(links, waiting, picks, assignments, now)
  assignments
}

// When a piece should be confirmed if the link is given it now, behind `ahead` other new ones.
pub spec fn arrival_behind(link: Link, ahead: Int, now: MonotonicTime) -> MonotonicTime {
  if ahead <= 0 { return link.next_arrival(now) }
  link.gauge.arrival(now, arrival_behind(link, ahead - 1, now))
}

// In these specs, `picks` has a link for each waiting piece in turn. This says that no active link
// should deliver the next piece sooner than `pick`, behind those that it's already been picked for.
spec fn is_soonest(links: [Link], picks: [Size], pick: Size, now: MonotonicTime) -> Bool {
  every index, link in links {
    if link.is_active() {
      arrival_behind(links[pick], picks.count_of(pick), now)
        <= arrival_behind(link, picks.count_of(index), now)
    }
  }
}

// The only other choice is a link that's due to be measured, and only for the last waiting piece.
spec fn are_best(links: [Link], waiting: [Size], picks: [Size], now: MonotonicTime) -> Bool {
  pick = picks.last() else return true
  earlier = picks[..picks.size - 1]
  pick < links.size
    and links[pick].is_active()
    and are_best(links, waiting, earlier, now)
    and (is_soonest(links, earlier, pick, now)
      or (picks.size == waiting.size and links[pick].needs_probe(now) and not earlier.has(pick)))
}

// Each piece goes to its pick, or waits if that link has no room for it.
spec fn handed_out(
  links: [Link],
  waiting: [Size],
  picks: [Size],
  now: MonotonicTime,
) -> [Assignment] {
  pick = picks.last() else return []
  earlier = picks[..picks.size - 1]
  piece = waiting.get(earlier.size) else return []
  link = links.get(pick) else return []
  handed_out(links, waiting, earlier, now)
    + if earlier.count_of(pick) < link.room() { [Assignment { piece, link: pick }] } else { [] }
}

// Whether `assignments` gives each waiting piece to the link that should deliver it soonest. A tie
// may go either way.
pub spec fn is_soonest_first(
  links: [Link],
  waiting: [Size],
  assignments: [Assignment],
  now: MonotonicTime,
) -> Bool {
  any picks: List<Size> { explains(links, waiting, picks, assignments, now) }
}

// The picks only stop when there are no more pieces, or every link is full.
spec fn explains(
  links: [Link],
  waiting: [Size],
  picks: [Size],
  assignments: [Assignment],
  now: MonotonicTime,
) -> Bool {
  are_best(links, waiting, picks, now)
    and assignments == handed_out(links, waiting, picks, now)
    and (picks.size == waiting.size
      or (picks.size < waiting.size and every index, link in links {
        if link.is_active() { picks.count_of(index) >= link.room() }
      }))
}

// Whether another link should deliver this piece in well under half the time that it still needs,
// or is idle while the piece is very late, or would relieve a link that has slowed.
pub fn is_worth_rescuing(links: [Link], piece: Size, now: MonotonicTime) -> Bool {
  claim if links.any(link => is_carrier(link, piece)) {
    result
      == (has_quicker_link(links, piece, now)
        or is_long_overdue(links, piece, now)
        or has_relief(links, piece, now))
  }

  // There's always another link to take over.
  claim if result and links.any(link => is_carrier(link, piece)) {
    any other in links { other.is_active() and not other.carries(piece) }
  }

  var as_planned = MonotonicTime.distant_future(), if_rescued = MonotonicTime.distant_future()
  var is_very_late = true, has_idle_link = false
  for index, link in links {
    invariant every each in links[..index] {
      if is_carrier(each, piece) {
        as_planned <= arrival_of(each, piece, now)
      } else if each.is_active() {
        if_rescued <= each.next_arrival(now)
      }
    }

    invariant as_planned == MonotonicTime.distant_future() or any each in links[..index] {
      is_carrier(each, piece) and as_planned == arrival_of(each, piece, now)
    }

    invariant if_rescued == MonotonicTime.distant_future() or any each in links[..index] {
      each.is_active() and not each.carries(piece) and if_rescued == each.next_arrival(now)
    }

    invariant has_idle_link
      == any each in links[..index] { each.is_active() and each.flights.is_empty() }
    invariant is_very_late == every each in links[..index] {
      if is_carrier(each, piece) { each.lateness(now) >= 5s }
    }

    if not link.is_active() { continue }
    if link.flights.find_where(flight => flight.piece == piece) is some(position) {
      as_planned = min(as_planned, link.arrival_of_first(position + 1, now))
      if link.lateness(now) < max_lateness { is_very_late = false }
    } else {
      if_rescued = min(if_rescued, link.next_arrival(now))
      if link.flights.is_empty() { has_idle_link = true }
    }
  }

  as_planned - now > (if_rescued - now) * 2 + rescue_margin
    or (is_very_late and has_idle_link)
    or links.all(
      link => not (link.is_active() and link.carries(piece)) or is_backed_up(link, if_rescued, now)
    )
}

// Whether a link has slowed, and should still be delivering well after `time`. Each of its pieces
// would hold up the rest in turn, so they're judged together, though none may do so for long.
fn is_backed_up(link: Link, time: MonotonicTime, now: MonotonicTime) -> Bool {
  has_slowed(link) and link.arrival_of_first(link.flights.size, now) - time > rescue_margin
}

// A link is only given about two round trips' worth of pieces. So one that's still confirming them
// after four is slower than it was. Its pace would show that too, but follows slowly, and swings
// when confirmations come in bursts.
pub fn has_slowed(link: Link) -> Bool {
  link.flights.first() is some(oldest)
    and oldest.round_trip is some(round_trip)
    and link.confirmed_at - oldest.given_at > round_trip * 4 + rescue_margin
}

pub spec fn is_carrier(link: Link, piece: Size) -> Bool { link.is_active() and link.carries(piece) }

spec fn arrival_of(link: Link, piece: Size, now: MonotonicTime) -> MonotonicTime {
  position = link.flights.find_where(flight => flight.piece == piece)
    else return MonotonicTime.distant_future()

  link.arrival_of_first(position + 1, now)
}

spec fn has_quicker_link(links: [Link], piece: Size, now: MonotonicTime) -> Bool {
  any other in links {
    other.is_active() and not other.carries(piece) and every link in links {
      if is_carrier(link, piece) {
        arrival_of(link, piece, now) - now > (other.next_arrival(now) - now) * 2 + 200ms
      }
    }
  }
}

spec fn is_long_overdue(links: [Link], piece: Size, now: MonotonicTime) -> Bool {
  links.any(link => link.is_active() and link.flights.is_empty()) and every link in links {
    if is_carrier(link, piece) { link.lateness(now) >= 5s }
  }
}

pub spec fn is_slower_than_it_was(link: Link) -> Bool {
  not link.flights.is_empty()
    and link.flights[0].round_trip is some(round_trip)
    and link.confirmed_at - link.flights[0].given_at > round_trip * 4 + 200ms
}

spec fn has_relief(links: [Link], piece: Size, now: MonotonicTime) -> Bool {
  any other in links {
    other.is_active() and not other.carries(piece) and every link in links {
      if is_carrier(link, piece) {
        is_slower_than_it_was(link)
          and link.arrival_of_first(link.flights.size, now) - other.next_arrival(now) > 200ms
      }
    }
  }
}
