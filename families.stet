// Checks what the components passed in, and gathers it by family.

import ./metricspage { Component, Family, Kind, Metric, Sample, SeriesLimit }
import ./names
import ./problem { Conflict, Problem, Reason }
import ./series { Row }

// A family with all its components' samples. Its names are clean, its labels are in order of name,
// and each row has its label values in that same order.
pub data MergedFamily {
  name: Text,
  kind: Kind,
  help: Text,
  labels: List<Text>,
  max_series: SeriesLimit?,
  rows: List<Row>,
}

// A metric, and the component that it came from.
data Source { component: Str, metric: read Metric }

// A name as it was declared, and a spelling that it needs to itself on the page.
data Need { source: Source, given: Str, spelling: Text }

// Returns the families in order of their clean names.
pub fn merge(components: [Component]) -> List<MergedFamily> fails Problem {
  var sources = List<Source>()
  for component in components {
    for metric in component.metrics { sources.push(Source { component: component.name, metric }) }
  }

  sources.sort_by(source => source.metric.family.name[..])
  groups = sources.chunks_by(source => source.metric.family.name[..])
  for group in groups { check_declarations(group) }
  check_family_names(groups.map(group => group[0]))

  var merged = groups.map(group => merge_one(group))
  merged.sort_by(family => family.name[..])
  merged
}

// Checks that the sources which declare one name are each sound, and agree with each other.
fn check_declarations(sources: [Source]) fails Problem {
  for source in sources {
    if declaration_fault(source.metric.family) is some(reason) { fail source.problem(reason) }
  }

  check_label_names(sources)

  first = sources[0]
  for source in sources[1..] {
    if disagreement(first, source.metric.family) is some(reason) { fail source.problem(reason) }
  }
}

fn disagreement(first: Source, family: Family) -> Reason? {
  expected = first.metric.family
  if family.kind != expected.kind {
    are_histograms = family.kind is :histogram(_) and expected.kind is :histogram(_)
    return if are_histograms {
      :different_bounds(first.component)
    } else {
      :different_kind(first.component)
    }
  }

  if family.labels.sorted() != expected.labels.sorted() {
    return :different_labels(first.component)
  }

  none
}

fn declaration_fault(family: Family) -> Reason? {
  if family.name.is_empty() { return :empty_name }
  if family.kind is :histogram(bounds) and not are_finite_and_rising(bounds) {
    return :invalid_bounds
  }

  var seen = Set<Str>()
  for label in family.labels {
    if label.is_empty() { return :empty_label }
    if names.is_reserved(names.clean_label(label), family.kind) { return :reserved_label(label) }
    if seen.has(label) { return :repeated_label(label) }
    seen.add(label)
  }

  none
}

fn are_finite_and_rising(bounds: [F64]) -> Bool {
  for at, bound in bounds {
    if not bound.is_finite() or (at > 0 and bound <= bounds[at - 1]) { return false }
  }

  true
}

// Looks across all of a family's sources, since two components may each spell a label their own
// way.
fn check_label_names(sources: [Source]) fails Problem {
  var seen = Set<Str>(), needs = List<Need>()
  for source in sources {
    for label in source.metric.family.labels {
      if seen.has(label) { continue }
      seen.add(label)
      needs.push(Need { source, given: label, spelling: names.clean_label(label) })
    }
  }

  if find_conflict(needs) is some((source, conflict)) {
    fail source.problem(:label_conflict(conflict))
  }
}

// Takes one source for each family.
fn check_family_names(sources: [Source]) fails Problem {
  var needs = List<Need>()
  for source in sources {
    family = source.metric.family
    for spelling in names.spellings(names.clean_family(family.name), family.kind) {
      needs.push(Need { source, given: family.name, spelling })
    }
  }

  if find_conflict(needs) is some((source, conflict)) {
    fail source.problem(:name_conflict(conflict))
  }
}

// Returns a conflict, and the source of its second name.
fn find_conflict(needs: [Need]) -> (Source, Conflict)? {
  (earlier, later) = try names.find_clash(needs.map(need => need.spelling[..]))
  first = needs[earlier]
  second = needs[later]
  (second.source, Conflict { first: first.given, second: second.given, spelling: second.spelling })
}

// Merges the sources that declare one name.
fn merge_one(sources: [Source]) -> MergedFamily fails Problem {
  family = sources[0].metric.family
  var rows = List<Row>()
  for source in sources { source.add_rows(edit rows) }

  MergedFamily {
    name: names.clean_family(family.name),
    kind: family.kind,
    help: joined_help(sources),
    labels: family.labels.map(label => names.clean_label(label)).sorted(),
    max_series: sources.filter_map(source => source.metric.family.max_series).min(),
    rows,
  }
}

// Components that word a family's help differently do no harm, so each wording is kept.
fn joined_help(sources: [Source]) -> Text {
  var wordings = sources.map(source => source.metric.family.help.trim())
  wordings.retain(wording => not wording.is_empty())
  wordings.sort()
  wordings.dedup()
  wordings.join(" / ")
}

fn Source.add_rows(self, edit rows: List<Row>) fails Problem {
  from self

  family = @metric.family
  var order = List.filled_by(family.labels.size, at => at)
  order.sort_by(at => names.clean_label(family.labels[at]))
  for position, sample in @metric.samples {
    if sample_fault(family, sample, position) is some(reason) { fail @problem(reason) }
    rows.push(Row.new(order.map(at => sample.labels[at][..]), sample.value))
  }
}

fn sample_fault(family: Family, sample: Sample, position: Int) -> Reason? {
  if sample.labels.size != family.labels.size { return :wrong_label_count(position) }
  is_valid = match sample.value {
    :count(count) if family.kind is :counter => count >= 0
    :number(number) if family.kind is :float_counter => number >= 0.0
    :number(_) if family.kind is :gauge(_) => true
    :buckets(buckets) if family.kind is :histogram(bounds) => {
      if buckets.counts.size != bounds.size + 1 { return :wrong_bucket_count(position) }
      buckets.counts.all(count => count >= 0)
    }
    else => return :wrong_value_kind(position)
  }

  if is_valid { none } else { :invalid_count(position) }
}

fn Source.problem(self, take reason: Reason) -> Problem {
  Problem { component: @component, family: @metric.family.name, reason }
}
