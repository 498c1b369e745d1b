fn labels_of(pairs: [(Str, Str)]) -> Labels? {
  Labels.of(pairs.map(((name, value)) => Label { name, value }))
}

test "labels are equal in any order" {
  labels = try labels_of([("path", "/a"), ("code", "200")])
  expect labels_of([("code", "200"), ("path", "/a")]) == labels
  expect labels_of([("code", "/a"), ("path", "200")]) != labels
}

test "a name can't be used twice, even with the same value" {
  expect labels_of([("a", "1"), ("b", "2"), ("a", each("1", "3"))]) is none
}

test "a label is found by its whole name" {
  labels = try labels_of([("path", "/a"), ("code", "")])
  expect labels.get("path") == "/a" and labels.get("code") == "" and labels.get("pa") is none
  expect labels.get("Path") is none
}

test "labels print in order of name, with their escapes" {
  expect "{try labels_of([("z", "a\\b\"c\nd"), ("a", "é")])}" == `{a="é",z="a\\b\"c\nd"}`
  expect "{try labels_of([])}" == `{}`
}
