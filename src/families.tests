import ./labels { Label }

// Each reading is for the series with this path, and its value is its line.
fn gathered(paths: [Str]) -> Gathered {
  var all = Gathered.new()
  for index, path in paths {
    labels = Labels.of([Label { name: "path", value: path }]) else panic("there's only one label")
    line = index + 1
    all.add(labels, Reading {
      line,
      role: :value,
      level: 0.0,
      value: F64(line),
      timestamp_ms: none,
    })
  }

  all
}

test "series keep the order that they first appeared in" {
  :gauge(series) = gathered(["/b", "/a"]).into_metrics(:gauge) else panic("not a gauge")
  expect series.map(one => "{one.labels} {one.value}") == [`{path="/b"} 1`, `{path="/a"} 2`]
}

test "the faults of every series are reported" {
  expect gathered(["/a", "/b", "/c", "/b", "/a"]).into_metrics(:counter) fails Inconsistent {
    faults: [Fault { line: 5, reason: :duplicate(1) }, Fault { line: 4, reason: :duplicate(2) }],
  }
}
