// Checks what the components passed in, and gathers it by family.

part proofs/groups, proofs/rows

import ./metricspage { Component, Family, Kind, Metric, Sample, SeriesLimit }
import ./names { family_spelling, label_spelling }
import ./problem { Conflict, Problem, Reason }
import ./proofs/distinct
import ./rules/input
import ./rules/merging
import ./totals { Row, count_columns }

// A family with all its components' samples. Its names are clean, its labels are in order of name,
// and each row and pin has its label values in that same order. A pin may be there several times.
pub data MergedFamily {
  name: Text,
  kind: Kind,
  help: Text,
  labels: List<Text>,
  max_series: SeriesLimit?,
  rows: List<Row>,
  pins: List<List<Str>>,
}

// A metric, and the component that it came from.
data Source { component: Str, metric: read Metric }

// A name as it was declared, and a spelling that it needs to itself on the page.
data Need { source: Source, given: Str, spelling: Text }

// Returns the families in order of their clean names.
pub fn merge(components: [Component]) -> List<MergedFamily> fails Problem {
  spec metrics = input.metrics_of(components)
  claim succeeds == (input.is_well_formed(metrics) and not input.has_conflict(metrics))
  claim if succeeds { merging.are_merged_from(result, metrics) }
  claim if succeeds {
    every family in result { has_full_rows(family) }
  }

  claim if fails problem {
    if input.is_conflict(problem) {
      input.has_conflict(metrics)
    } else {
      not input.is_well_formed(metrics)
    }
  }

  claim if fails problem { input.names_the_clash(problem, metrics) }

  var sources = sources_of(components)
  spec given = sources
  sources.sort_by(source => source.metric.family.name[..])
  groups = split_by_name(sources)
  proof sorting_groups(given, sources, groups)
  proof faults_by_group(groups, metrics)
  for group in groups {
    proof clash_in_whole(group, groups, metrics)
    check_declarations(group)
  }

  proof clash_in_whole(groups.map(group => group[0]), groups, metrics)
  check_family_names(groups.map(group => group[0]))

  var merged = List<MergedFamily>()
  for at, group in groups {
    invariant merged.size == at and every done in 0..at {
      is_family_of(merged[done], groups[done])
        and has_full_rows(merged[done])
        and have_fitting_samples(groups[done])
    }

    merged.push(merge_one(group))
  }

  spec unsorted = merged
  merged.sort_by(family => family.name[..])
  proof groups_give_families(merged, unsorted, groups, metrics)
  merged
}

fn sources_of(components: [Component]) -> List<Source> {
  claim identical(metrics_in(result), input.metrics_of(components))

  var sources = List<Source>()
  for at, component in components {
    for done, metric in component.metrics {
      invariant identical(
        metrics_in(sources),
        input.metrics_of(components[..at]) + component.metrics[..done],
      )

      sources.push(Source { component: component.name, metric })
    }
  }

  sources
}

// Returns the runs of sources that declare one name.
fn split_by_name(sorted: [Source]) -> List<[Source]> {
  proved require every later in 0..sorted.size {
    every earlier in 0..later {
      sorted[earlier].metric.family.name <= sorted[later].metric.family.name
    }
  }

  claim are_runs_of(result, sorted)

  sorted.chunks_by(source => source.metric.family.name[..])
}

// Checks that the sources which declare one name are each sound, and agree with each other.
fn check_declarations(sources: [Source]) fails Problem {
  proved require has_one_name(sources)
  claim if succeeds {
    are_declared_well(sources) and not has_label_conflict(sources)
  }

  claim if fails problem {
    if input.is_conflict(problem) {
      has_label_conflict(sources)
    } else {
      not are_declared_well(sources)
    }
  }

  claim if fails problem { input.names_the_clash(problem, metrics_in(sources)) }

  for source in sources {
    if declaration_fault(source.metric.family) is some(reason) { fail source.problem(reason) }
  }

  check_label_names(sources)

  first = sources[0]
  for source in sources[1..] {
    if disagreement(first, source.metric.family) is some(reason) { fail source.problem(reason) }
  }
}

fn disagreement(first: Source, family: Family) -> Reason? {
  proved require input.is_sound(first.metric.family), input.is_sound(family)
  proved require first.metric.family.name == family.name,
    not input.labels_conflict(first.metric.family, family)
  claim (result is none) == input.agree(first.metric.family, family)
  claim result is not some(:name_conflict(_) | :label_conflict(_))

  expected = first.metric.family
  if family.kind != expected.kind {
    are_histograms = family.kind is :histogram(_) and expected.kind is :histogram(_)
    return if are_histograms {
      :different_bounds(first.component)
    } else {
      :different_kind(first.component)
    }
  }

  proof same_labels_sort_alike(expected, family)
  if family.labels.sorted() != expected.labels.sorted() {
    return :different_labels(first.component)
  }

  none
}

fn declaration_fault(family: Family) -> Reason? {
  claim (result is none) == input.is_sound(family)
  claim result is not some(:name_conflict(_) | :label_conflict(_))

  if family.name.is_empty() { return :empty_name }
  if family.kind is :histogram(bounds) and not are_finite_and_rising(bounds) {
    return :invalid_bounds
  }

  var seen = Set<Str>()
  for at, label in family.labels {
    invariant every name: Text { seen.has(name) == family.labels[..at].has(name) }

    if label.is_empty() { return :empty_label }
    if names.is_reserved(names.clean_label(label), family.kind) { return :reserved_label(label) }
    if seen.has(label) { return :repeated_label(label) }
    seen.add(label)
  }

  if family.pins.find_where(pin => pin.size != family.labels.size) is some(at) {
    return :wrong_pin_size(at)
  }

  none
}

fn are_finite_and_rising(bounds: [F64]) -> Bool {
  claim result == input.are_sound_bounds(bounds)

  for at, bound in bounds {
    if not bound.is_finite() or (at > 0 and bound <= bounds[at - 1]) { return false }
  }

  true
}

// Looks across all of a family's sources, since two components may each spell a label their own
// way.
fn check_label_names(sources: [Source]) fails Problem {
  proved require has_one_name(sources)
  claim fails == has_label_conflict(sources)
  claim if fails problem {
    input.is_conflict(problem) and input.names_the_clash(problem, metrics_in(sources))
  }

  if find_conflict(label_needs(sources)) is some((source, conflict)) {
    fail source.problem(:label_conflict(conflict))
  }
}

// Lists each of the sources' labels once.
fn label_needs(sources: [Source]) -> List<Need> {
  claim result.all_distinct(need => need.given)
  claim every need in result {
    need.spelling == label_spelling(need.given) and any source in sources {
      identical(source, need.source) and source.metric.family.labels.has(need.given)
    }
  }

  claim every source in sources {
    every label in source.metric.family.labels {
      any need in result { need.given == label }
    }
  }

  var seen = Set<Str>(), needs = List<Need>()
  for source in sources {
    for label in source.metric.family.labels {
      if seen.has(label) { continue }
      seen.add(label)
      needs.push(Need { source, given: label, spelling: names.clean_label(label) })
    }
  }

  needs
}

// Takes one source for each family.
fn check_family_names(sources: [Source]) fails Problem {
  proved require sources.all_distinct(source => source.metric.family.name)
  claim fails == has_name_conflict(sources)
  claim if fails problem {
    input.is_conflict(problem) and input.names_the_clash(problem, metrics_in(sources))
  }

  var needs = List<Need>()
  for at, source in sources {
    invariant needs.map(need => need.spelling.bytes)
      == sources[..at].flat_map(each => taken_by(each))
    invariant every need in needs { is_need_of(need, sources[..at]) }
    invariant repeats_no_need(needs)

    family = source.metric.family
    for spelling in names.spellings(names.clean_family(family.name), family.kind) {
      needs.push(Need { source, given: family.name, spelling })
    }
  }

  proof taken_twice(sources)
  if find_conflict(needs) is some((source, conflict)) {
    fail source.problem(:name_conflict(conflict))
  }
}

// Returns a conflict, and the source of its second name.
fn find_conflict(needs: [Need]) -> (Source, Conflict)? {
  claim (result is none) == needs.all_distinct(need => need.spelling)
  claim if result is some((source, conflict)) {
    any later in 0..needs.size {
      identical(source, needs[later].source)
        and conflict.second == needs[later].given
        and conflict.spelling == needs[later].spelling
        and any earlier in 0..later {
          conflict.first == needs[earlier].given and conflict.spelling == needs[earlier].spelling
        }
    }
  }

  (earlier, later) = try names.find_clash(needs.map(need => need.spelling[..]))
  first = needs[earlier]
  second = needs[later]
  (second.source, Conflict { first: first.given, second: second.given, spelling: second.spelling })
}

// Merges the sources that declare one name.
fn merge_one(sources: [Source]) -> MergedFamily fails Problem {
  proved require has_one_name(sources), are_declared_well(sources), not has_label_conflict(sources)
  claim succeeds == have_fitting_samples(sources)
  claim if succeeds { is_family_of(result, sources) and has_full_rows(result) }
  claim if fails problem { not input.is_conflict(problem) }

  family = sources[0].metric.family
  prove every source in sources { has_distinct_spellings(source.metric.family) }
  labels = sorted_labels(family)
  prove every source in sources { merging.are_labels_of(labels, source.metric.family) }
  var rows = List<Row>()
  for at, source in sources {
    invariant have_fitting_samples(sources[..at])
    invariant are_full(rows, labels, family.kind)
    invariant merging.readings_in(rows) == merging.readings_of(metrics_in(sources)[..at], labels)

    source.add_rows(edit rows, proof_only(labels))
  }

  MergedFamily {
    name: names.clean_family(family.name),
    kind: family.kind,
    help: joined_help(sources),
    labels,
    max_series: lowest_limit(sources),
    rows,
    pins: pins_of(sources, labels),
  }
}

fn pins_of(sources: [Source], labels: List<Text>) -> List<List<Str>> {
  from sources
  proved require every source in sources {
    input.is_sound(source.metric.family)
      and has_distinct_spellings(source.metric.family)
      and merging.are_labels_of(labels, source.metric.family)
  }

  claim merging.are_pins_of(result, metrics_in(sources), labels)

  var pins = List<List<Str>>()
  for source in sources { pins.append(pins_in_order(source.metric.family, labels)) }

  pins
}

fn pins_in_order(family: Family, labels: List<Text>) -> List<List<Str>> {
  from family
  proved require has_distinct_spellings(family), merging.are_labels_of(labels, family)
  proved require input.is_sound(family)
  claim result == family.pins.map(pin => merging.values_under(labels, pin, family))

  if family.pins.is_empty() { return [] }
  order = label_order(family, proof_only(labels))
  family.pins.map(pin => order.map(at => pin[at][..]))
}

fn sorted_labels(family: Family) -> List<Text> {
  proved require has_distinct_spellings(family)
  claim merging.are_labels_of(result, family)

  family.labels.map(label => names.clean_label(label)).sorted()
}

fn lowest_limit(sources: [Source]) -> SeriesLimit? {
  claim merging.is_lowest_limit(result, metrics_in(sources))

  sources.filter_map(source => source.metric.family.max_series).min()
}

// Components that word a family's help differently do no harm, so each wording is kept.
fn joined_help(sources: [Source]) -> Text {
  var wordings = sources.map(source => source.metric.family.help.trim())
  wordings.retain(wording => not wording.is_empty())
  wordings.sort()
  wordings.dedup()
  wordings.join(" / ")
}

fn Source.add_rows(self, edit rows: List<Row>, labels: ProofOnly<List<Text>>) fails Problem {
  from self
  proved require has_distinct_spellings(@metric.family),
    merging.are_labels_of(labels, @metric.family)
  claim if are_full(old rows, labels, @metric.family.kind) {
    are_full(rows, labels, @metric.family.kind)
  }

  claim succeeds == input.has_fitting_samples(@metric)
  claim if succeeds {
    merging.readings_in(rows)
      == merging.readings_in(old rows) + merging.readings_of([@metric], labels)
  }

  claim if fails problem { not input.is_conflict(problem) }

  family = @metric.family
  order = label_order(family, labels)
  for position, sample in @metric.samples {
    invariant every earlier in @metric.samples[..position] { input.fits(family, earlier) }
    invariant merging.readings_in(rows)
      == merging.readings_in(old rows)
        + @metric.samples[..position].map(each => merging.reading_of(each, family, labels))

    if sample_fault(family, sample, position) is some(reason) { fail @problem(reason) }
    rows.push(Row.new(order.map(at => sample.labels[at][..]), sample.value))
  }
}

// Returns where the family lists each of the page's labels.
fn label_order(family: Family, labels: ProofOnly<List<Text>>) -> List<Int> {
  proved require has_distinct_spellings(family), merging.are_labels_of(labels, family)
  claim result.size == labels.size
  claim every i in 0..result.size {
    0 <= result[i] < family.labels.size and labels[i] == label_spelling(family.labels[result[i]])
  }

  var order = List.filled_by(family.labels.size, at => at)
  order.sort_by(at => names.clean_label(family.labels[at]))
  proof order_gives_labels(family, order, labels)
  order
}

fn sample_fault(family: Family, sample: Sample, position: Int) -> Reason? {
  claim (result is none) == input.fits(family, sample)
  claim result is not some(:name_conflict(_) | :label_conflict(_))

  if sample.labels.size != family.labels.size { return :wrong_label_count(position) }
  is_valid = match sample.value {
    :count(count) if family.kind is :counter => count >= 0
    :number(number) if family.kind is :float_counter => number >= 0.0
    :number(_) if family.kind is :gauge(_) => true
    :buckets(buckets) if family.kind is :histogram(bounds) => {
      if buckets.counts.size != bounds.size + 1 { return :wrong_bucket_count(position) }
      buckets.counts.all(count => count >= 0)
    }
    else => return :wrong_value_kind(position)
  }

  if is_valid { none } else { :invalid_count(position) }
}

fn Source.problem(self, take reason: Reason) -> Problem {
  Problem { component: @component, family: @metric.family.name, reason }
}

pub spec fn has_full_rows(family: MergedFamily) -> Bool {
  are_full(family.rows, family.labels, family.kind)
}

// Whether each row has a value for each label, and as many counts as its kind has, none negative.
spec fn are_full(rows: [Row], labels: [Text], kind: Kind) -> Bool {
  every row in rows {
    row.labels.size == labels.size
      and row.counts.size == count_columns(kind)
      and every count in row.counts { count >= 0 }
  }
}
