// Decides which link gets which piece. It only proposes, and download.stet keeps the rules.
import ./link { Link }

pub data Assignment { piece: Size, link: Size }

// An active link, partway through a plan.
data Bid {
  link: Size,
  arrival: MonotonicTime,  // of the next piece, if this link were to carry it
  room: Size,
  needs_probe: Bool,
}

// Each bid is an active link's, and allows for the pieces that the link has won.
spec fn are_current(bids: [Bid], links: [Link], picks: [Size], now: MonotonicTime) -> Bool {
  every bid in bids {
    won = picks.count_of(bid.link)
    bid.link < links.size
      and links[bid.link].is_active()
      and bid.arrival == arrival_behind(links[bid.link], won, now)
      and bid.room == max(links[bid.link].room() - won, 0)
      and bid.needs_probe == (won == 0 and links[bid.link].needs_probe(now))
      and (bid.room > 0 or not bid.needs_probe)
  }
}

// Each active link has exactly one bid.
spec fn is_one_each(bids: [Bid], links: [Link]) -> Bool {
  (every i in 0..bids.size {
    every j in 0..i { bids[j].link < bids[i].link }
  })
    and every index, link in links {
      if link.is_active() {
        any bid in bids { bid.link == index }
      }
    }
}

pub spec fn is_rising(pieces: [Size]) -> Bool {
  every i in 0..pieces.size {
    every j in 0..i { pieces[j] < pieces[i] }
  }
}

pub spec fn are_idle(links: [Link]) -> Bool {
  every link in links {
    if link.is_active() { link.flights.is_empty() }
  }
}

fn bids_of(links: [Link], now: MonotonicTime) -> List<Bid> {
  claim is_one_each(result, links) and are_current(result, links, [], now)
  claim if links.any(link => link.is_active()) { not result.is_empty() }

  // This follows from `are_current` and the claim on `Link.room`, but only where that call returns.
  // The prover won't assume that in `plan`, which needs this to show that idle links get a piece.
  claim if are_idle(links) {
    every bid in result { bid.room > 0 }
  }

  var bids = List<Bid>()
  for index, link in links {
    invariant every bid in bids { bid.link < index }

    if not link.is_active() { continue }
    bids.push(Bid {
      link: index,
      arrival: link.next_arrival(now),
      room: link.room(),
      needs_probe: link.needs_probe(now),
    })
  }

  bids
}

fn soonest(bids: [Bid]) -> Size? {
  claim (result is none) == bids.is_empty()
  claim if result is some(best) {
    every bid in bids { bids[best].arrival <= bid.arrival }
  }

  bids.find_min_by(bid => bid.arrival)
}

// Goes through the waiting pieces in order, and picks the link on which each would arrive soonest.
// If that link has no room yet, the piece is left for a later plan. So a slow link is given a piece
// from further ahead, which arrives about when it's needed, or nothing if the buffer is too short.
pub fn plan(links: [Link], waiting: [Size], now: MonotonicTime) -> List<Assignment> {
  claim is_soonest_first(links, waiting, result, now)
  claim every each in result {
    waiting.has(each.piece) and each.link < links.size and links[each.link].is_active()
  }

  // No piece is given twice.
  claim if is_rising(waiting) {
    every i in 0..result.size {
      every j in 0..i { result[j].piece < result[i].piece }
    }
  }

  // A piece isn't left waiting when every link is idle.
  claim if not waiting.is_empty() and links.any(link => link.is_active()) and are_idle(links) {
    not result.is_empty()
  }

  var bids = bids_of(links, now), assignments = List<Assignment>()
  spec first_bids = bids
  spec var picks = List<Size>()
  for position, piece in waiting {
    invariant picks.size == position
      and is_one_each(bids, links)
      and are_current(bids, links, picks, now)
    invariant are_best(links, waiting, picks, now)
      and assignments == handed_out(links, waiting, picks, now)
    invariant if is_rising(waiting) {
      (every each in assignments {
        every later in waiting[position..] { each.piece < later }
      })
        and every i in 0..assignments.size {
          every j in 0..i { assignments[j].piece < assignments[i].piece }
        }
    }

    invariant if position == 0 { bids == first_bids }
    invariant if position > 0 and are_idle(links) { not assignments.is_empty() }

    if bids.all(bid => bid.room == 0) { break }

    // A link that never wins would never be measured, so now and then it gets the least urgent
    // piece.
    probe = if position == waiting.size - 1 {
      bids.find_where(bid => bid.needs_probe)
    } else {
      none
    }

    edit winner = bids[probe else soonest(bids) else panic("a link has room")]
    spec picks = picks + [winner.link]
    winner.arrival = links[winner.link].gauge.arrival(now, winner.arrival)
    if winner.room > 0 {
      winner.room -= 1
      winner.needs_probe = false
      assignments.push(Assignment { piece, link: winner.link })
    }
  }

  prove explains(links, waiting, picks, assignments, now)
  assignments
}

// When a piece should be confirmed if the link is given it now, behind `ahead` other new ones.
pub spec fn arrival_behind(link: Link, ahead: Int, now: MonotonicTime) -> MonotonicTime {
  if ahead <= 0 { return link.next_arrival(now) }
  link.gauge.arrival(now, arrival_behind(link, ahead - 1, now))
}

// In these specs, `picks` has a link for each waiting piece in turn. This says that no active link
// should deliver the next piece sooner than `pick`, behind those that it's already been picked for.
spec fn is_soonest(links: [Link], picks: [Size], pick: Size, now: MonotonicTime) -> Bool {
  every index, link in links {
    if link.is_active() {
      arrival_behind(links[pick], picks.count_of(pick), now)
        <= arrival_behind(link, picks.count_of(index), now)
    }
  }
}

// The only other choice is a link that's due to be measured, and only for the last waiting piece.
spec fn are_best(links: [Link], waiting: [Size], picks: [Size], now: MonotonicTime) -> Bool {
  pick = picks.last() else return true
  earlier = picks[..picks.size - 1]
  pick < links.size
    and links[pick].is_active()
    and are_best(links, waiting, earlier, now)
    and (is_soonest(links, earlier, pick, now)
      or (picks.size == waiting.size and links[pick].needs_probe(now) and not earlier.has(pick)))
}

// Each piece goes to its pick, or waits if that link has no room for it.
spec fn handed_out(
  links: [Link],
  waiting: [Size],
  picks: [Size],
  now: MonotonicTime,
) -> [Assignment] {
  pick = picks.last() else return []
  earlier = picks[..picks.size - 1]
  piece = waiting.get(earlier.size) else return []
  link = links.get(pick) else return []
  handed_out(links, waiting, earlier, now)
    + if earlier.count_of(pick) < link.room() { [Assignment { piece, link: pick }] } else { [] }
}

// Whether `assignments` gives each waiting piece to the link that should deliver it soonest. A tie
// may go either way.
pub spec fn is_soonest_first(
  links: [Link],
  waiting: [Size],
  assignments: [Assignment],
  now: MonotonicTime,
) -> Bool {
  any picks: List<Size> { explains(links, waiting, picks, assignments, now) }
}

// The picks only stop when there are no more pieces, or every link is full.
spec fn explains(
  links: [Link],
  waiting: [Size],
  picks: [Size],
  assignments: [Assignment],
  now: MonotonicTime,
) -> Bool {
  are_best(links, waiting, picks, now)
    and assignments == handed_out(links, waiting, picks, now)
    and (picks.size == waiting.size
      or (picks.size < waiting.size and every index, link in links {
        if link.is_active() { picks.count_of(index) >= link.room() }
      }))
}
