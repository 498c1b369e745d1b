// Works out which of a family's earlier series each later one continues.

part proofs/matching

import ./families { Series, count_with, is_only_in }
import ./labels { Label, Labels, key_of }
import ./series_change { Cause }

// What a series matches in the other report, which is given by its position there.
pub type Match = one(Size) | nothing | ambiguous

// Ask it about each later series in order, and then about the earlier ones.
//
// Grouping would be right with no label ignored too, but it made such a change some 15% slower. No
// match can be ambiguous then, so the exact matcher needn't look ahead.
pub type Matcher =
  | exact(unmatched: Map<[Label], Size>)
  | grouped(matches: Matches, ambiguous: Set<[Label]>)

pub fn Matcher.new<T: Owned>(
  earlier: [Series<T>],
  later: [Series<T>],
  ignored: Set<Str>,
) -> Matcher {
  from earlier, later

  claim result.has_reached(0, earlier, later, ignored)

  if not ignored.is_empty() {
    return :grouped(match_series(earlier, later, ignored), Set())
  }

  // This only borrows, since copying labels takes about as long as parsing them did.
  var unmatched = Map<[Label], Size>()
  unmatched.reserve(earlier.size)
  for at, one in earlier { unmatched.put(one.labels.items, at) }
  :exact(unmatched)
}

pub fn Matcher.match_later(edit self, at: Size, labels: Labels) -> Match {
  from labels

  proved require if self is :grouped(matches, _) { at < matches.of_later.size }

  match edit self {
    :exact(unmatched) => :one(unmatched.swap_remove(labels.items) else return :nothing)
    :grouped(matches, ambiguous) => {
      if matches.of_later[at] is :ambiguous { ambiguous.put(labels.items) }
      matches.of_later[at]
    }
  }
}

// Says why an earlier series is left out, or returns none if a later one stands for it.
pub fn Matcher.cause_for_earlier(self, at: Size, labels: Labels) -> Cause? {
  proved require if self is :grouped(matches, _) { at < matches.of_earlier.size }

  match self {
    :exact(unmatched) => if unmatched.has(labels.items) { :gone } else { none }
    :grouped(matches, ambiguous) => match matches.of_earlier[at] {
      :one(_) => none
      :nothing => :gone
      // A series that's in both reports has already been listed.
      :ambiguous => if ambiguous.has(labels.items) { none } else { :ambiguous }
    }
  }
}

// Each list has an item for each series of its report, in order.
pub data Matches { of_earlier: List<Match>, of_later: List<Match> }

// The series that agree on all the labels that aren't ignored.
data Group { earlier: Members = :empty, later: Members = :empty }

type Members = empty | only(Size) | several

fn Members.and_also(self, at: Size) -> Members {
  if self is :empty { :only(at) } else { :several }
}

// If either report has several, nothing says which continues which. A guess could subtract one
// service's numbers from another's.
table match_for(own: Members, other: Members) -> Match {
  _        | :empty    => :nothing
  :only(_) | :only(at) => :one(at)
  _        | _         => :ambiguous
}

fn match_series<T: Owned>(earlier: [Series<T>], later: [Series<T>], ignored: Set<Str>) -> Matches {
  claim result.of_earlier.size == earlier.size and result.of_later.size == later.size
  claim every at, found in result.of_earlier { is_match(found, at, earlier, later, ignored) }
  claim every at, found in result.of_later { is_match(found, at, later, earlier, ignored) }

  var groups = Map<List<read Label>, Group>()
  var earlier_places = List<Size>(), later_places = List<Size>()
  for at, one in earlier {
    invariant are_grouped(groups, earlier[..at], later[..0], ignored)
    invariant are_placed(earlier[..at], earlier_places, groups, ignored)

    place = groups.position_or_insert(one.labels.except(ignored), Group {})
    edit group = groups.value_at(place)
    group.earlier = group.earlier.and_also(at)
    earlier_places.push(place)
  }

  for at, one in later {
    invariant are_grouped(groups, earlier, later[..at], ignored)
    invariant are_placed(earlier, earlier_places, groups, ignored)
    invariant are_placed(later[..at], later_places, groups, ignored)

    place = groups.position_or_insert(one.labels.except(ignored), Group {})
    edit group = groups.value_at(place)
    group.later = group.later.and_also(at)
    later_places.push(place)
  }

  Matches {
    of_earlier: earlier_places.map(
      place => match_for(groups.value_at(place).earlier, groups.value_at(place).later)
    ),
    of_later: later_places.map(
      place => match_for(groups.value_at(place).later, groups.value_at(place).earlier)
    ),
  }
}
