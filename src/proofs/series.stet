// What sorting a series' readings does, for the claims in series.stet.

part of series

proof fn order_of_readings_is_ignored(a: [Reading], b: [Reading]) {
  require is_permutation(a, b)

  claim make_the_same_series(a, b)
}

proof fn duplicates_are_adjacent(sorted: [Reading], readings: [Reading]) {
  require is_permutation(sorted, readings), sorted.sorted(precedes)

  claim has_duplicates(readings)
    == any i in 1..sorted.size { not precedes(sorted[i - 1], sorted[i]) }
}

proof fn repeats_are_found(faults: [Fault], sorted: [Reading], readings: [Reading]) {
  require sorted.sorted(precedes), keeps_ties(sorted, readings, precedes)
  require every i in 1..sorted.size {
    precedes(sorted[i - 1], sorted[i]) or has_duplicate_at(faults, sorted[i].line)
  }

  claim reports_duplicates(faults, readings)
}
