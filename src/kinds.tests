fn declared(kinds: [(Str, Kind)]) -> Map<Text, Kind> {
  Map.of(kinds, ((name, kind)) => (copy name, kind))
}

test "a histogram takes its buckets, sum and count, but not its bare name" {
  kinds = declared([("a", :histogram)])
  expect owner_of("a_bucket", kinds) == :family("a", :bucket)
  expect owner_of("a_sum", kinds) == :family("a", :sum)
  expect owner_of("a_count", kinds) == :family("a", :count)
  expect owner_of("a", kinds) == :needs_suffix
}

test "a summary takes its quantiles, sum and count, but no buckets" {
  kinds = declared([("a", :summary)])
  expect owner_of("a", kinds) == :family("a", :quantile)
  expect owner_of("a_sum", kinds) == :family("a", :sum)
  expect owner_of("a_count", kinds) == :family("a", :count)
  expect owner_of("a_bucket", kinds) == :family("a_bucket", :value)
}

test "other kinds and undeclared names take no suffix" {
  kinds = declared([(each("a", "b"), each(Kind.counter, Kind.gauge, Kind.untyped))])
  name = each("a", "a_bucket", "a_sum", "a_count", "a_total")
  expect owner_of(name, kinds) == :family(name, :value)
}

test "only one suffix is taken off" {
  expect owner_of("a_sum_count", declared([("a", :summary)])) == :family("a_sum_count", :value)
}

test "a name is contested only if two declared families could have written it" {
  expect owner_of("a_count", declared([("a", :summary), ("a_count", :gauge)])) == :contested("a")

  histograms = declared([("a", :histogram), ("a_count", :histogram)])
  expect owner_of("a_count", histograms) == :family("a", :count)
  expect owner_of("a_count_count", histograms) == :family("a_count", :count)
}
