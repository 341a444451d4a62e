// Lemmas about turning one group's samples into a family's rows.

part of families

spec fn has_distinct_spellings(family: Family) -> Bool {
  family.labels.all_distinct(label => label_spelling(label))
}

// Putting the positions of a family's labels in order of spelling gives the page's labels.
proof fn order_gives_labels(family: Family, order: [Int], labels: [Text]) {
  require has_distinct_spellings(family), merging.are_labels_of(labels, family)
  require is_permutation(order, range_list(0, family.labels.size))
  require every at in order { 0 <= at < family.labels.size }
  require every later in 0..order.size {
    every earlier in 0..later {
      label_spelling(family.labels[order[earlier]]) <= label_spelling(family.labels[order[later]])
    }
  }

  claim order.size == labels.size
  claim every i in 0..order.size { labels[i] == label_spelling(family.labels[order[i]]) }

  sorted = order.map(at => label_spelling(family.labels[at]))

  same_members_sorted(sorted, labels.map(label => label.bytes), (a, b) => a < b)
}

proof fn merge_ignores_order(family: MergedFamily, a: [Metric], b: [Metric]) {
  require is_permutation(a, b), merging.is_merge_of(family, a)
  claim merging.is_merge_of(family, b)

  readings_ignore_order(a, b, family.labels)
}

proof fn readings_ignore_order(a: [Metric], b: [Metric], labels: [Text]) {
  require is_permutation(a, b)
  claim is_permutation(merging.readings_of(a, labels), merging.readings_of(b, labels))

  prove every reading in merging.readings_of(a, labels) + merging.readings_of(b, labels) {
    merging.readings_of(a, labels).count_of(reading)
      == merging.readings_of(b, labels).count_of(reading)
  } by {
    count_by_metric(a, labels, reading)
  }
}

proof fn count_by_metric(metrics: [Metric], labels: [Text], reading: merging.Reading) {
  claim merging.readings_of(metrics, labels).count_of(reading)
    == metrics.sum(metric => merging.readings_of([metric], labels).count_of(reading))

  if metrics.size > 0 { count_by_metric(metrics[1..], labels, reading) }
}

// Each group's family has all the metrics that are written under its name.
proof fn group_gives_family(family: MergedFamily, group: [Source], metrics: [Metric]) {
  require has_one_name(group), not input.has_conflict(metrics)
  require is_permutation(
    metrics_in(group),
    metrics.filter(metric => metric.family.name == group[0].metric.family.name),
  )
  require family.name == family_spelling(group[0].metric.family.name),
    merging.is_merge_of(family, metrics_in(group))
  claim merging.is_merge_of(family, merging.written_as(family.name, metrics))

  first = group[0].metric
  prove identical(metrics_in(group)[0], first)
  prove any metric in metrics { identical(metric, first) }
  prove every metric in metrics { not input.names_conflict(metric.family, first.family) }
  prove every metric in metrics {
    (metric.family.name == first.family.name)
      == (family_spelling(metric.family.name) == family.name)
  }

  filter_same(
    metrics,
    metric => metric.family.name == first.family.name,
    metric => family_spelling(metric.family.name) == family.name,
  )
  merge_ignores_order(family, metrics_in(group), merging.written_as(family.name, metrics))
}

spec fn is_family_of(family: MergedFamily, group: [Source]) -> Bool {
  group.size > 0
    and family.name == family_spelling(group[0].metric.family.name)
    and identical(family.kind, group[0].metric.family.kind)
    and merging.is_merge_of(family, metrics_in(group))
}

proof fn groups_give_families(
  sorted: [MergedFamily],
  merged: [MergedFamily],
  groups: [[Source]],
  metrics: [Metric],
) {
  require are_groups_of(groups, metrics),
    not input.has_conflict(metrics),
    not has_name_conflict(groups.map(group => group[0]))
  require merged.size == groups.size,
    every at in 0..groups.size { is_family_of(merged[at], groups[at]) }
  require is_permutation(sorted, merged)
  require every later in 0..sorted.size {
    every earlier in 0..later { sorted[earlier].name <= sorted[later].name }
  }

  claim merging.are_merged_from(sorted, metrics)

  prove every at in 0..merged.size {
    merging.is_merge_of(merged[at], merging.written_as(merged[at].name, metrics))
  } by {
    group_gives_family(merged[at], groups[at], metrics)
  }

  firsts = groups.map(group => group[0])
  prove every i in 0..merged.size {
    every j in 0..merged.size {
      if i != j {
        merging.are_apart(merged[i], merged[j]) and merged[i].name != merged[j].name
      }
    }
  } by {
    prove not input.names_conflict(firsts[i].metric.family, firsts[j].metric.family)
    prove name_of(groups[i]) != name_of(groups[j])
  }

  permutation_all_pairs(sorted, merged, (a, b) => merging.are_apart(a, b) and a.name != b.name)
  permutation_has_same_items(sorted, merged)
  prove every metric in metrics {
    any family in merged { family.name == family_spelling(metric.family.name) }
  }
}
