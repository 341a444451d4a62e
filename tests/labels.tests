// Checks that each value lands under its own label, and that labels are judged as they're written.

import metricspage { Conflict, Fold, Problem, render }
import random
import ./collector { collect }
import ./helpers { component, count, counter, histogram, lines, text_of }

test "values follow their labels when cleaning changes the order" {
  // `a.z` sorts before `a0`, but `a_z` sorts after it.
  hits = component("web", counter("hits", ["a.z", "a0"]), [count(["dot", "zero"], 1)])
  expect text_of([hits]) == lines(["# TYPE hits counter", `hits{a0="zero",a_z="dot"} 1`])
}

test "values follow three labels in a rotated order, on the page and in the report" {
  hits = component("web", counter("hits", ["b", "c", "a"]), [
    count(["b1", "c1", "a1"], 1),
    count(["b2", "c2", "a2"], 2),
    count(["b0", "c0", "a3"], 3),
  ])

  page = render([hits], max_series: 2)
  expect page.text == lines([
    "# TYPE hits counter",
    `hits{a="a1",b="b1",c="c1"} 1`,
    `hits{series_overflow="true"} 5`,
  ])
  expect page.folds == [
    Fold {
      family: "hits",
      max_series: 2,
      labels: ["a", "b", "c"],
      combinations: [["a2", "b2", "c2"], ["a3", "b0", "c0"]],
    },
  ]
}

// These sort one way as they're given, another as labels, and a third if cleaned as families are.
table Label   | given: Str | written: Str {
  dot         | "a.z"      | "a_z"
  zero        | "a0"       | "a0"
  colon       | "a:y"      | "a_y"
  capital     | "aB"       | "aB"
  digit       | "9"        | "_9"
  underscores | "__c"      | "_c"
  accent      | "éb"       | "_b"
}

test "components share a series, in whatever order each lists the labels" (
  chosen: Set<Label>,
  seed: Int,
) {
  var labels = chosen.keys(), rng = random.new(seed)
  components = List.filled_by(3, _ => {
    rng.shuffle(edit labels)
    values = labels.map(label => copy label.name)
    component("part", counter("hits", labels.map(label => copy label.given)), [count(values, 1)])
  })

  [line] = collect(text_of(components)) else panic("not one series")
  expect line.value == "3"
  expect line.labels.keys().is_sorted()
  expect line.labels == Map.of(labels, label => (copy label.written, copy label.name))
}

test "labels conflict by a label's cleaning, which is stricter than a family's" {
  (first, second, spelling) = each(("a:b", "a_b", "a_b"), ("__a", "_a", "_a"), ("1", "__1", "_1"))
  together = [component("b", counter("hits", [first, second]))]
  apart = [component("a", counter("hits", [first])), component("b", counter("hits", [second]))]
  expect text_of(each(together, apart)) fails Problem {
    component: "b",
    family: "hits",
    reason: :label_conflict(Conflict { first, second, spelling }),
  }
}

test "families whose names would only conflict as labels are kept apart" {
  components = ["a:b", "a_b", "__a", "_a"].map(name => component("web", counter(name)))
  expect text_of(components) == lines([
    "# TYPE __a counter",
    "# TYPE _a counter",
    "# TYPE a:b counter",
    "# TYPE a_b counter",
  ])
}

test "no spelling of the overflow label is let through" {
  label = each("series:overflow", "series overflow", "series·overflow")
  family = each(counter("hits", ["path", label]), histogram("hits", [], [label, "path"]))
  expect text_of([component("web", family)]) fails Problem {
    component: "web",
    family: "hits",
    reason: :reserved_label(label),
  }
}
