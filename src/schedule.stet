// Decides which link gets which piece. It only proposes, and download.stet keeps the rules.
import ./link { Link }

// TCP takes about this long to resend a lost packet, which isn't worth a rescue.
const rescue_margin = 200ms

// A link that has recovered from a long stall may still look very slow. So once a piece is this
// late, any idle link is worth a try.
const max_lateness = 5s

pub data Assignment { piece: Size, link: Size }

// An active link, partway through a plan.
data Bid {
  link: Size,
  arrival: MonotonicTime,  // of the next piece, if this link were to carry it
  room: Size,
  needs_probe: Bool,
}

spec fn are_idle(links: [Link]) -> Bool {
  every link in links {
    if link.is_active() { link.flights.is_empty() }
  }
}

fn bids_of(links: [Link], now: MonotonicTime) -> List<Bid> {
  claim every bid in result { bid.link < links.size and links[bid.link].is_active() }
  claim if links.any(link => link.is_active()) { not result.is_empty() }
  claim if are_idle(links) {
    every bid in result { bid.room > 0 }
  }

  var bids = List<Bid>()
  for index, link in links {
    if not link.is_active() { continue }
    bids.push(Bid {
      link: index,
      arrival: link.next_arrival(now),
      room: link.room(now),
      needs_probe: link.needs_probe(now),
    })
  }

  bids
}

fn soonest(bids: [Bid]) -> Size? {
  claim (result is none) == bids.is_empty()
  claim if result is some(best) {
    every bid in bids { bids[best].arrival <= bid.arrival }
  }

  bids.find_min_by(bid => bid.arrival)
}

// Goes through the waiting pieces in order, and picks the link on which each would arrive soonest.
// If that link has no room yet, the piece is left for a later plan. So a slow link is given a piece
// from further ahead, which arrives about when it's needed, or nothing if the buffer is too short.
pub fn plan(links: [Link], waiting: [Size], now: MonotonicTime) -> List<Assignment> {
  claim every each in result {
    waiting.has(each.piece) and each.link < links.size and links[each.link].is_active()
  }

  // A piece isn't left waiting when every link is idle.
  claim if not waiting.is_empty() and links.any(link => link.is_active()) and are_idle(links) {
    not result.is_empty()
  }

  var bids = bids_of(links, now), assignments = List<Assignment>()
  spec first_bids = bids
  for position, piece in waiting {
    invariant if position == 0 { bids == first_bids }
    invariant if position > 0 and are_idle(links) { not assignments.is_empty() }

    if bids.all(bid => bid.room == 0) { break }

    // A link that never wins would never be measured, so now and then it gets the least urgent
    // piece.
    probe = if position == waiting.size - 1 {
      bids.find_where(bid => bid.needs_probe)
    } else {
      none
    }

    edit winner = bids[probe else soonest(bids) else panic("a link has room")]
    winner.arrival = links[winner.link].gauge.arrival(now, winner.arrival)
    if winner.room > 0 {
      winner.room -= 1
      winner.needs_probe = false
      assignments.push(Assignment { piece, link: winner.link })
    }
  }

  assignments
}

// Whether another link should deliver this piece in well under half the time that it still needs,
// or is idle while the piece is very late.
pub fn is_worth_rescuing(links: [Link], piece: Size, now: MonotonicTime) -> Bool {
  var as_planned = MonotonicTime.distant_future(), if_rescued = MonotonicTime.distant_future()
  var is_very_late = true, has_idle_link = false
  for link in links {
    if not link.is_active() { continue }
    if link.flights.find_where(flight => flight.piece == piece) is some(position) {
      as_planned = min(as_planned, link.arrival_of_first(position + 1, now))
      if link.lateness(now) < max_lateness { is_very_late = false }
    } else {
      if_rescued = min(if_rescued, link.next_arrival(now))
      if link.flights.is_empty() { has_idle_link = true }
    }
  }

  as_planned - now > (if_rescued - now) * 2 + rescue_margin or (is_very_late and has_idle_link)
}
