import ./lines { parse_line }

fn meaning_of(line: Str, kind: Kind, role: Role) -> (Text, F64) {
  :sample(sample) = parse_line(line) else panic("not a sample: {line}")
  (labels, reading) = interpret(sample, 1, kind, role)
  ("{labels}", reading.level)
}

test "le and quantile are read as numbers, and aren't labels of the series" {
  expect meaning_of(`a{z="1",le="2.5e-1",b="2"} 1`, :histogram, :bucket) == (`{b="2",z="1"}`, 0.25)
  expect meaning_of(`a{le="+Inf"} 1`, :histogram, :bucket) == (`{}`, F64.infinity())
  expect meaning_of(`a{quantile="1"} NaN`, :summary, :quantile) == (`{}`, 1.0)
}

test "le is an ordinary label outside a histogram, and so is quantile outside a summary" {
  expect meaning_of(`a{le="x",quantile="y"} 1`, :gauge, :value).0 == `{le="x",quantile="y"}`
  expect meaning_of(`a{quantile="y"} 1`, :histogram, :sum).0 == `{quantile="y"}`
  expect meaning_of(`a{le="x"} 1`, :summary, :count).0 == `{le="x"}`
}

test "a bucket needs a bound, and a quantile needs a rank" {
  expect meaning_of("a 1", :histogram, :bucket) fails :missing_label("le")
  expect meaning_of("a 1", :summary, :quantile) fails :missing_label("quantile")
  expect meaning_of("a\{le='{each("", "x", "NaN")}'} 1", :histogram, :bucket) fails :bad_bound

  rank = each("x", "NaN", "-0.1", "1.1")
  expect meaning_of("a\{quantile='{rank}'} 1", :summary, :quantile) fails :bad_quantile
}

test "a histogram's sum or count can't have le, nor a summary's quantile" {
  role = each(Role.sum, Role.count)
  expect meaning_of(`a{le="1"} 1`, :histogram, role) fails :misplaced_label("le")
  expect meaning_of(`a{quantile="1"} 1`, :summary, role) fails :misplaced_label("quantile")
}

test "a count is finite and not negative, but a sum can be anything" {
  value = each("-1", "NaN", "+Inf")
  expect meaning_of("a\{le='1'} {value}", :histogram, :bucket) fails :bad_count
  expect meaning_of("a {value}", each(Kind.histogram, Kind.summary), :count) fails :bad_count
  expect meaning_of("a {value}", :histogram, :sum) == (`{}`, 0.0)
}

test "a gauge can be negative, but a counter can't" {
  expect meaning_of("a {each("-1", "-Inf")}", :counter, :value) fails :negative_counter
  expect meaning_of("a {each("0", "NaN", "+Inf")}", :counter, :value) == (`{}`, 0.0)
  expect meaning_of("a -1", each(Kind.gauge, Kind.untyped), :value) == (`{}`, 0.0)
}
