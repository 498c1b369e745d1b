// What a match means, for the claims in matching.stet.

part of matching

// The match is right for the series at this position of its own report.
pub spec fn is_match<T: Owned>(
  found: Match,
  at: Int,
  own: [Series<T>],
  other: [Series<T>],
  ignored: Set<Str>,
) -> Bool {
  series = own.get(at) else return false
  key = key_of(series.labels, ignored)
  candidates = count_with(other, key, ignored)
  is_pair = count_with(own, key, ignored) == 1 and candidates == 1
  match found {
    :one(there) => is_pair and other.get(there) is some(one) and key_of(one.labels, ignored) == key
    :nothing => candidates == 0
    :ambiguous => candidates > 0 and not is_pair
  }
}

pub spec fn count_with<T: Owned>(series: [Series<T>], key: [Label], ignored: Set<Str>) -> Int {
  series.count(one => key_of(one.labels, ignored) == key)
}

spec fn Members.are_of<T: Owned>(
  self,
  series: [Series<T>],
  key: [Label],
  ignored: Set<Str>,
) -> Bool {
  count = count_with(series, key, ignored)
  match self {
    :empty => count == 0
    :only(at) => count == 1 and series.get(at) is some(one) and key_of(one.labels, ignored) == key
    :several => count > 1
  }
}

spec fn are_grouped<T: Owned>(
  groups: Map<List<read Label>, Group>,
  earlier: [Series<T>],
  later: [Series<T>],
  ignored: Set<Str>,
) -> Bool {
  every key: List<read Label> {
    group = groups.get(key) else Group {}
    group.earlier.are_of(earlier, key, ignored) and group.later.are_of(later, key, ignored)
  }
}

spec fn are_placed<T: Owned>(
  series: [Series<T>],
  places: [Size],
  groups: Map<List<read Label>, Group>,
  ignored: Set<Str>,
) -> Bool {
  places.size == series.size and every at, place in places {
    place < groups.size and groups.key_at(place) == key_of(series[at].labels, ignored)
  }
}
