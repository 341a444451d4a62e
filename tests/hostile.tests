// Tries hostile input, and reads each page back with the strict reader.

import metricspage { Component, Family, render }
import ./collector { collect }
import ./helpers { Limit, buckets, component, count, counter, histogram }

test "any text reads back as it was given" (
  name: Text,
  label: Text,
  help: Text,
  values: Set<Text>,
) {
  family = Family { name: "{name}x", kind: :counter, help, labels: ["{label}x"] }
  page =
    render([component("part", family, values.map(value => count([value], 1)))], values.size + 1)
  expect collect(page.text).flat_map(line => line.labels.values()) == values.keys().sorted()
}

// Each piece is one that cleaning or a histogram's suffixes could confuse with another.
table Piece  | text: Str {
  letter     | "a"
  digit      | "1"
  dot        | "."
  underscore | "_"
  colon      | ":"
  suffix     | "_count"
}

type Pieces = List<Piece> where 1 <= it.size <= 3

test "whatever the names, the page is sound or they're reported" (names: List<(Pieces, Bool)>) {
  components = names.map(((pieces, is_histogram)) => {
    name = pieces.map(piece => piece.text).join("")
    if is_histogram {
      component("part", histogram(name, []), [buckets([], [1], 0.0)])
    } else {
      component("part", counter(name), [count([], 1)])
    }
  })

  page = render(components, 5) catch problem {
    expect problem.reason is :name_conflict(_) | :different_kind(_)
    return
  }

  _ = collect(page.text)
  given = Set.of(components.map(part => part.metrics[0].family.name))
  expect page.text.count("# TYPE") == given.size
}

test "any input gives a sound page or a Problem" (components: List<Component>, limit: Limit) {
  page = render(components, limit) catch _ { return }
  expect collect(page.text) succeeds
}
