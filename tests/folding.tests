import metricspage { Family, Fold, Sample, render }
import ./collector { collect }
import ./helpers { buckets, component, count, counter, histogram, lines, number, refusal }

const hits = counter("web.hits", ["url.path"])
const four_paths = [count(["/d"], 1000), count(["/b"], 10), count(["/c"], 100), count(["/a"], 1)]

test "series over the limit are folded, and reported" {
  page = render(
    [component("web", hits, four_paths), component("api", hits, [count(["/c"], 5)])],
    max_series: 3,
  )

  expect page.text == lines([
    "# TYPE web_hits counter",
    `web_hits{url_path="/a"} 1`,
    `web_hits{url_path="/b"} 10`,
    `web_hits{series_overflow="true"} 1105`,
  ])
  expect page.folds == [
    Fold {
      family: "web_hits",
      max_series: 3,
      labels: ["url_path"],
      combinations: [["/c"], ["/d"]],
    },
  ]
}

test "a family at its limit isn't folded, however many samples it has" {
  page =
    render([component("web", hits, four_paths), component("api", hits, four_paths)], max_series: 4)
  expect page.folds.is_empty()
    and page.text.lines().size == 5
    and not page.text.contains("overflow")
}

test "a limit of one leaves only the overflow series" {
  expect render([component("web", hits, four_paths)], max_series: 1).text
    == lines(["# TYPE web_hits counter", `web_hits{series_overflow="true"} 1111`])
}

test "the lowest limit that's declared replaces the page's" {
  components = [
    component("web", Family { ..hits, max_series: 9 }, four_paths),
    component("api", Family { ..hits, max_series: 3 }),
    component("admin", hits),
  ]

  expect render(components, max_series: each(1, 100)).folds.map(fold => fold.max_series) == [3]
}

test "a histogram is folded bucket by bucket" {
  samples = [buckets(["a"], [1, 2], 0.5), buckets(["b"], [10, 20], 0.25)]
  expect render(
    [component("web", histogram("wait", [1.0], ["queue"]), samples)],
    max_series: 1,
  ).text
    == lines([
      "# TYPE wait histogram",
      `wait_bucket{series_overflow="true",le="1"} 11`,
      `wait_bucket{series_overflow="true",le="+Inf"} 33`,
      `wait_sum{series_overflow="true"} 0.75`,
      `wait_count{series_overflow="true"} 33`,
    ])
}

test "a gauge is folded by its own rule" {
  heat = Family { name: "heat", kind: :gauge(:max), labels: ["cpu"] }
  samples = [number(["0"], 90.0), number(["1"], 55.0), number(["2"], 40.0)]
  expect render([component("host", heat, samples)], max_series: 2).text
    == lines(["# TYPE heat gauge", `heat{cpu="0"} 90`, `heat{series_overflow="true"} 55`])
}

test "no sample can pass for the overflow series" {
  label = each("series_overflow", "series.overflow")
  expect refusal([component("a", counter("hits", [label]))])
    == "family \"hits\" of component \"a\": the label \"{label}\" would be written as one that the page adds"
}

// A collector takes a fall in a counter for a restart.
test "the overflow counter never falls as samples are added" (steps: List<(u8, u8)>) {
  var samples = List<Sample>(), overflow = 0
  for (path, amount) in steps {
    samples.push(count(["/{path % 6}"], amount))
    last_line = collect(render([component("web", hits, samples)], max_series: 3).text).last()
    now = if last_line is some(line) and line.labels.has("series_overflow") {
      line.value.to_int() else panic("not a count")
    } else {
      0
    }

    expect now >= overflow
    overflow = now
  }
}
