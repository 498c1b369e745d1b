test "a problem says where it is" {
  expect "{Problem { line: 3, family: "a", reason: :negative_counter }}"
    == "line 3: a: a counter can't be negative"

  reason = Reason.malformed(SyntaxError { column: 8, mistake: :bad_metric_name })
  expect "{Problem { line: 1, family: none, reason }}" == "line 1, column 8: expected a metric name"
}
