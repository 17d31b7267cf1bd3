// Decides which link gets which piece. It only proposes, and download.stet keeps the rules.
import ./link { Link }

pub data Assignment { piece: Size, link: Size }

// Gives each waiting piece to the first link that has room.
pub fn plan(links: [Link], waiting: [Size]) -> List<Assignment> {
  claim every each in result { waiting.has(each.piece) }

  var loads = links.map(link => link.flights.size), assignments = List<Assignment>()
  for piece in waiting {
    for index, link in links {
      if link.is_active() and loads[index] < link.gauge.allowance {
        loads[index] += 1
        assignments.push(Assignment { piece, link: index })
        break
      }
    }
  }

  assignments
}
