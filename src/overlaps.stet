// Finds the numbers that a request lists more than once.

import ./numbers { Range }

// Two entries, by their indexes, and the numbers that both have.
pub data Overlap { earlier: Size, later: Size, range: Range }

// Its entries are two different ones, and its range is all that they have in common.
pub spec fn Overlap.is_real(self, ranges: [Range]) -> Bool {
  @earlier < @later < ranges.size
    and @range.first == max(ranges[@earlier].first, ranges[@later].first)
    and @range.last == min(ranges[@earlier].last, ranges[@later].last)
}

spec fn reports(overlaps: [Overlap], number: Int) -> Bool {
  any overlap in overlaps { overlap.range.has(number) }
}

// Every number that's in two of the ranges is in one of the overlaps.
pub spec fn reports_all(overlaps: [Overlap], ranges: [Range]) -> Bool {
  every j in 0..ranges.size {
    every i in 0..j {
      every number: Int {
        if ranges[i].has(number) and ranges[j].has(number) { reports(overlaps, number) }
      }
    }
  }
}

// Returns the overlaps in the order of their numbers. Listing every pair could take billions, so
// each range is only paired with the one that reaches furthest of those that begin no later.
pub fn find_overlaps(ranges: [Range]) -> List<Overlap> {
  claim every overlap in result { overlap.is_real(ranges) }
  claim reports_all(result, ranges)

  var order: List<Size> = List.filled_by(ranges.size, index => index)
  order.sort_by_int(index => ranges[index].first)

  var overlaps = List<Overlap>()
  var furthest = order.first() else return overlaps
  for at in 1..order.size {
    invariant any done in 0..at { order[done] == furthest }
    invariant every done in 0..at { ranges[order[done]].last <= ranges[furthest].last }
    invariant every j in 0..at {
      every i in 0..j {
        every number: Int {
          if ranges[order[i]].has(number) and ranges[order[j]].has(number) {
            reports(overlaps, number)
          }
        }
      }
    }

    index = order[at]
    range = ranges[index]
    reach = ranges[furthest].last
    if range.first <= reach {
      overlaps.push(Overlap {
        earlier: min(index, furthest),
        later: max(index, furthest),
        range: Range { first: range.first, last: min(range.last, reach) },
      })
    }

    if range.last > reach { furthest = index }
  }

  overlaps
}
