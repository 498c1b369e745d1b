// Matches a family's series in two reports, when some of their labels are ignored.

part proofs/matching

import ./families { Series }
import ./labels { Label, key_of }

// What a series matches in the other report, which is given by its position there.
pub type Match = one(Size) | nothing | ambiguous

// Each list has an item for each series of its report, in order.
pub data Matches { of_earlier: List<Match>, of_later: List<Match> }

// The series that agree on all the labels that aren't ignored.
data Group { earlier: Members = :empty, later: Members = :empty }

type Members = empty | only(Size) | several

fn Members.and_also(self, at: Size) -> Members {
  if self is :empty { :only(at) } else { :several }
}

// If either report has several, nothing says which continues which. A guess could subtract one
// service's numbers from another's.
table match_for(own: Members, other: Members) -> Match {
  _        | :empty    => :nothing
  :only(_) | :only(at) => :one(at)
  _        | _         => :ambiguous
}

pub fn match_series<T: Owned>(
  earlier: [Series<T>],
  later: [Series<T>],
  ignored: Set<Str>,
) -> Matches {
  claim result.of_earlier.size == earlier.size and result.of_later.size == later.size
  claim every at, found in result.of_earlier { is_match(found, at, earlier, later, ignored) }
  claim every at, found in result.of_later { is_match(found, at, later, earlier, ignored) }

  var groups = Map<List<read Label>, Group>()
  var earlier_places = List<Size>(), later_places = List<Size>()
  for at, one in earlier {
    invariant are_grouped(groups, earlier[..at], later[..0], ignored)
    invariant are_placed(earlier[..at], earlier_places, groups, ignored)

    place = groups.position_or_insert(one.labels.except(ignored), Group {})
    edit group = groups.value_at(place)
    group.earlier = group.earlier.and_also(at)
    earlier_places.push(place)
  }

  for at, one in later {
    invariant are_grouped(groups, earlier, later[..at], ignored)
    invariant are_placed(earlier, earlier_places, groups, ignored)
    invariant are_placed(later[..at], later_places, groups, ignored)

    place = groups.position_or_insert(one.labels.except(ignored), Group {})
    edit group = groups.value_at(place)
    group.later = group.later.and_also(at)
    later_places.push(place)
  }

  Matches {
    of_earlier: earlier_places.map(
      place => match_for(groups.value_at(place).earlier, groups.value_at(place).later)
    ),
    of_later: later_places.map(
      place => match_for(groups.value_at(place).later, groups.value_at(place).earlier)
    ),
  }
}
