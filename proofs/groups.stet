// Lemmas about sources that are split into groups, one for each declared name.

part of families

spec fn metrics_in(sources: [Source]) -> [Metric] { sources.map(source => source.metric) }

spec fn has_one_name(sources: [Source]) -> Bool {
  sources.size > 0
    and every source in sources { source.metric.family.name == sources[0].metric.family.name }
}

// Each group has all the metrics with one name.
spec fn are_groups_of(groups: [[Source]], metrics: [Metric]) -> Bool {
  (every group in groups {
    has_one_name(group)
      and is_permutation(
        metrics_in(group),
        metrics.filter(metric => metric.family.name == group[0].metric.family.name),
      )
  })
    and groups.all_distinct(group => name_of(group))
    and every metric in metrics {
      any group in groups { group[0].metric.family.name == metric.family.name }
    }
}

spec fn name_of(group: [Source]) -> [u8] {
  if group.size > 0 { group[0].metric.family.name } else { "" }
}

spec fn are_runs_of(groups: [[Source]], sorted: [Source]) -> Bool {
  identical(groups.flat_map(group => group), sorted)
    and (every group in groups { has_one_name(group) })
    and every later in 0..groups.size {
      every earlier in 0..later {
        groups[earlier][0].metric.family.name < groups[later][0].metric.family.name
      }
    }
}

proof fn sorting_groups(given: [Source], sorted: [Source], groups: [[Source]]) {
  require is_permutation(sorted, given), are_runs_of(groups, sorted)
  claim are_groups_of(groups, metrics_in(given))

  prove every at in 0..groups.size {
    is_permutation(
      metrics_in(groups[at]),
      metrics_in(given).filter(metric => metric.family.name == groups[at][0].metric.family.name),
    )
  } by {
    name = groups[at][0].metric.family.name
    group_has_its_sources(groups, at)
    filter_by_name(sorted, name)
    permutation_filter(metrics_in(sorted), metrics_in(given), metric => metric.family.name == name)
  }
}

proof fn group_has_its_sources(groups: [[Source]], at: Int) {
  require 0 <= at < groups.size, every group in groups { has_one_name(group) }
  require every later in 0..groups.size {
    every earlier in 0..later {
      groups[earlier][0].metric.family.name < groups[later][0].metric.family.name
    }
  }

  spec name = groups[at][0].metric.family.name
  claim identical(
    groups.flat_map(group => group).filter(source => source.metric.family.name == name),
    groups[at],
  )
  spec before = groups[..at].flat_map(group => group)
  spec after = groups[at + 1..].flat_map(group => group)
  prove identical(groups.flat_map(group => group), before + groups[at] + after)
  prove every source in before { source.metric.family.name != name }
  prove every source in after { source.metric.family.name != name }
}

proof fn filter_by_name(sources: [Source], name: [u8]) {
  claim identical(
    metrics_in(sources.filter(source => source.metric.family.name == name)),
    metrics_in(sources).filter(metric => metric.family.name == name),
  )
}

proof fn same_labels_sort_alike(a: Family, b: Family) {
  require input.is_sound(a), input.is_sound(b), a.name == b.name, not input.labels_conflict(a, b)
  claim if input.has_labels_of(a, b) and input.has_labels_of(b, a) {
    a.labels.sorted() == b.labels.sorted()
  }

  if input.has_labels_of(a, b) and input.has_labels_of(b, a) {
    same_members_sorted(a.labels.sorted(), b.labels.sorted(), (x, y) => x < y)
  }
}

spec fn has_label_conflict(group: [Source]) -> Bool {
  any a in group {
    any b in group { input.labels_conflict(a.metric.family, b.metric.family) }
  }
}

spec fn are_declared_well(group: [Source]) -> Bool {
  every a in group {
    input.is_sound(a.metric.family)
      and every b in group { input.agree(a.metric.family, b.metric.family) }
  }
}

spec fn taken_by(source: Source) -> [[u8]] {
  claim result.all_distinct(name => name)

  names.names_taken(family_spelling(source.metric.family.name), source.metric.family.kind)
}

spec fn is_need_of(need: Need, sources: [Source]) -> Bool {
  need.given == need.source.metric.family.name and any source in sources {
    input.takes_name(source.metric.family, need.given, need.spelling)
  }
}

// No name asks for one spelling twice, so it can't clash with itself.
spec fn repeats_no_need(needs: [Need]) -> Bool {
  every later in 0..needs.size {
    every earlier in 0..later {
      needs[earlier].given != needs[later].given or needs[earlier].spelling != needs[later].spelling
    }
  }
}

proof fn taken_twice(sources: [Source]) {
  require sources.all_distinct(source => source.metric.family.name)
  claim sources.flat_map(source => taken_by(source)).all_distinct(name => name)
    == not any a in sources {
      any b in sources { input.names_conflict(a.metric.family, b.metric.family) }
    }

  distinct.pieces(sources, source => taken_by(source), name => name)
}

proof fn groups_cover_metrics(groups: [[Source]], metrics: [Metric]) {
  require are_groups_of(groups, metrics)
  claim every metric in metrics {
    any group in groups {
      any source in group { identical(source.metric, metric) }
    }
  }

  claim every group in groups {
    every source in group {
      any metric in metrics { identical(source.metric, metric) }
    }
  }
}

proof fn faults_by_group(groups: [[Source]], metrics: [Metric]) {
  require are_groups_of(groups, metrics)
  claim input.are_declared_well(metrics) == every group in groups { are_declared_well(group) }
  claim (every metric in metrics { input.has_fitting_samples(metric) })
    == every group in groups { have_fitting_samples(group) }
  claim if any group in groups { has_label_conflict(group) } { input.has_conflict(metrics) }
  claim if has_name_conflict(groups.map(group => group[0])) { input.has_conflict(metrics) }
  claim if input.has_conflict(metrics) and input.are_declared_well(metrics) {
    has_name_conflict(groups.map(group => group[0]))
      or any group in groups { has_label_conflict(group) }
  }

  groups_cover_metrics(groups, metrics)
  if input.are_declared_well(metrics) {
    prove every a in metrics {
      every b in metrics {
        if input.names_conflict(a.family, b.family) {
          has_name_conflict(groups.map(group => group[0]))
        }
      }
    } by {
      conflict_between_groups(groups, a, b)
    }

    prove every a in metrics {
      every b in metrics {
        if input.labels_conflict(a.family, b.family) {
          any group in groups { has_label_conflict(group) }
        }
      }
    }
  }
}

// A clash among some of the sources is one in the whole input.
proof fn clash_in_whole(sources: [Source], groups: [[Source]], metrics: [Metric]) {
  require are_groups_of(groups, metrics)
  require every source in sources {
    any group in groups {
      any member in group { identical(member, source) }
    }
  }

  claim every problem: Problem {
    if input.names_the_clash(problem, metrics_in(sources)) {
      input.names_the_clash(problem, metrics)
    }
  }

  groups_cover_metrics(groups, metrics)
}

proof fn conflict_between_groups(groups: [[Source]], a: Metric, b: Metric) {
  require every group in groups { group.size > 0 }
  require any group in groups {
    group[0].metric.family.name == a.family.name and group[0].metric.family.kind == a.family.kind
  }

  require any group in groups {
    group[0].metric.family.name == b.family.name and group[0].metric.family.kind == b.family.kind
  }

  claim if input.names_conflict(a.family, b.family) {
    has_name_conflict(groups.map(group => group[0]))
  }

  i = groups.find_where(
    group => name_of(group) == a.family.name
      and group.size > 0
      and group[0].metric.family.kind == a.family.kind
  ) else 0
  j = groups.find_where(
    group => name_of(group) == b.family.name
      and group.size > 0
      and group[0].metric.family.kind == b.family.kind
  ) else 0
  firsts = groups.map(group => group[0])
  prove input.names_conflict(firsts[i].metric.family, firsts[j].metric.family)
    == input.names_conflict(a.family, b.family)
}

spec fn have_fitting_samples(group: [Source]) -> Bool {
  every source in group { input.has_fitting_samples(source.metric) }
}

spec fn has_name_conflict(sources: [Source]) -> Bool {
  any a in sources {
    any b in sources { input.names_conflict(a.metric.family, b.metric.family) }
  }
}
