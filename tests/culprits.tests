// Plants one fault among sound metrics, and checks that the Problem points at it.

import metricspage { Component, Conflict, Family, Metric, Problem, Reason, Sample }
import random
import ./helpers { buckets, count, histogram, problem_in }

type Few = Int where 0 <= it <= 3

const wait = histogram("job.wait", [1.0], ["queue"])
const sound = buckets(["mail"], [1, 2], 0.5)

// Components that each have `wait`, and two families that sort on either side of it.
fn sound_components(names: [Str]) -> List<Component> {
  names.map(name => Component {
    name,
    metrics: ["a", wait.name, "z"].map(family => Metric {
      family: Family { ..wait, name: family },
      samples: [sound, sound],
    }),
  })
}

// The metric goes anywhere in the component "culprit", which goes anywhere after "first".
fn planted(metric: Metric, seed: Int) -> List<Component> {
  var components = sound_components(["first", "culprit", "other", "another"])
  var rng = random.new(seed)
  components[1].metrics.push(metric)
  for edit component in components { rng.shuffle(edit component.metrics) }
  rng.shuffle(edit components[1..])
  components
}

fn blame(family: Str, reason: Reason) -> Problem {
  Problem { component: "culprit", family, reason }
}

test "a bad sample's Problem has its component, family and position" (
  before: Few,
  after: Few,
  seed: Int,
) {
  cases: List<(Sample, Reason)> = [
    (buckets([], [1, 2], 0.5), :wrong_label_count(before)),
    (count(["mail"], 1), :wrong_value_kind(before)),
    (buckets(["mail"], [1], 0.5), :wrong_bucket_count(before)),
    (buckets(["mail"], [1, -2], 0.5), :invalid_count(before)),
  ]

  for (bad, reason) in cases {
    samples = List.filled(before, sound) + [bad] + List.filled(after, sound)
    expect problem_in(planted(Metric { family: wait, samples }, seed)) == blame(wait.name, reason)
  }
}

test "a bad declaration's Problem has its component and family" (seed: Int) {
  labels = Conflict { first: "a-b", second: "a.b", spelling: "a_b" }
  names = Conflict { first: "job.wait", second: "job_wait", spelling: "job_wait" }
  cases: List<(Family, Reason)> = [
    (Family { ..wait, name: "" }, :empty_name),
    (Family { ..wait, labels: ["queue", ""] }, :empty_label),
    (Family { ..wait, labels: ["queue", "x", "x"] }, :repeated_label("x")),
    (Family { ..wait, labels: ["queue", "le"] }, :reserved_label("le")),
    (Family { ..wait, kind: :histogram([1.0, 1.0]) }, :invalid_bounds),
    (Family { ..wait, pins: [["mail"], ["mail"], [], ["a", "b"]] }, :wrong_pin_size(2)),
    (Family { ..wait, name: "job_wait" }, :name_conflict(names)),
    (Family { ..wait, labels: ["queue", "a-b", "a.b"] }, :label_conflict(labels)),
    (Family { ..wait, kind: :counter }, :different_kind("first")),
    (Family { ..wait, kind: :histogram([2.0]) }, :different_bounds("first")),
    (Family { ..wait, labels: ["host"] }, :different_labels("first")),
  ]

  for (family, reason) in cases {
    expect problem_in(planted(Metric { family, samples: [] }, seed)) == blame(family.name, reason)
  }
}
