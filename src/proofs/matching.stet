// What a match means, for the claims in matching.stet.

part of matching

// The match is right for the series at this position of its own report.
pub spec fn is_match<T: Owned>(
  found: Match,
  at: Int,
  own: [Series<T>],
  other: [Series<T>],
  ignored: Set<Str>,
) -> Bool {
  series = own.get(at) else return false
  key = key_of(series.labels, ignored)
  candidates = count_with(other, key, ignored)
  is_pair = count_with(own, key, ignored) == 1 and candidates == 1
  match found {
    :one(there) => is_pair and other.get(there) is some(one) and key_of(one.labels, ignored) == key
    :nothing => candidates == 0
    :ambiguous => candidates > 0 and not is_pair
  }
}

spec fn Members.are_of<T: Owned>(
  self,
  series: [Series<T>],
  key: [Label],
  ignored: Set<Str>,
) -> Bool {
  count = count_with(series, key, ignored)
  match self {
    :empty => count == 0
    :only(at) => count == 1 and series.get(at) is some(one) and key_of(one.labels, ignored) == key
    :several => count > 1
  }
}

spec fn are_grouped<T: Owned>(
  groups: Map<List<read Label>, Group>,
  earlier: [Series<T>],
  later: [Series<T>],
  ignored: Set<Str>,
) -> Bool {
  every key: List<read Label> {
    group = groups.get(key) else Group {}
    group.earlier.are_of(earlier, key, ignored) and group.later.are_of(later, key, ignored)
  }
}

spec fn are_placed<T: Owned>(
  series: [Series<T>],
  places: [Size],
  groups: Map<List<read Label>, Group>,
  ignored: Set<Str>,
) -> Bool {
  places.size == series.size and every at, place in places {
    place < groups.size and groups.key_at(place) == key_of(series[at].labels, ignored)
  }
}

// The matcher is for these series, and has been asked about this many of the later ones.
pub spec fn Matcher.has_reached<T: Owned>(
  self,
  count: Int,
  earlier: [Series<T>],
  later: [Series<T>],
  ignored: Set<Str>,
) -> Bool {
  0 <= count <= later.size and match self {
    :exact(unmatched) => ignored.is_empty()
      and every labels: Labels {
        unmatched.has(labels.items) == is_only_in(labels, earlier, later[..count])
      }
      and every labels: Labels {
        if unmatched.get(labels.items) is some(at) {
          earlier.get(at) is some(one) and one.labels == labels
        }
      }
    :grouped(matches, ambiguous) => matches.of_earlier.size == earlier.size
      and matches.of_later.size == later.size
      and every at, found in matches.of_earlier { is_match(found, at, earlier, later, ignored) }
      and every at, found in matches.of_later { is_match(found, at, later, earlier, ignored) }
      and every labels: Labels {
        ambiguous.has(labels.items) == any i in 0..count {
          later[i].labels == labels and matches.of_later[i] is :ambiguous
        }
      }
  }
}
