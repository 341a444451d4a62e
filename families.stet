// Checks what the components passed in, and gathers it by family.

import ./metricspage { Component, Family, Kind, Metric, Sample }
import ./names
import ./problem { Problem, Reason }
import ./series { Row }

// A family with all its components' samples. Its names are clean, its labels are in order of name,
// and each row has its label values in that same order.
pub data MergedFamily { name: Text, kind: Kind, help: Text, labels: List<Text>, rows: List<Row> }

// A metric, and the component that it came from.
data Source { component: Str, metric: read Metric }

// Returns the families in order of their clean names.
pub fn merge(components: [Component]) -> List<MergedFamily> fails Problem {
  var sources = List<Source>()
  for component in components {
    for metric in component.metrics { sources.push(Source { component: component.name, metric }) }
  }

  sources.sort_by(source => source.metric.family.name[..])
  groups = sources.chunks_by(source => source.metric.family.name[..])
  var merged = groups.map(group => merge_one(group))
  merged.sort_by(family => family.name[..])
  merged
}

// Merges the sources that declare one name.
fn merge_one(sources: [Source]) -> MergedFamily fails Problem {
  family = sources[0].metric.family
  var rows = List<Row>()
  for source in sources { source.add_rows(edit rows) }

  MergedFamily {
    name: names.clean_family(family.name),
    kind: family.kind,
    help: joined_help(sources),
    labels: family.labels.map(label => names.clean_label(label)).sorted(),
    rows,
  }
}

// Components that word a family's help differently do no harm, so each wording is kept.
fn joined_help(sources: [Source]) -> Text {
  var wordings = sources.map(source => source.metric.family.help.trim())
  wordings.retain(wording => not wording.is_empty())
  wordings.sort()
  wordings.dedup()
  wordings.join(" / ")
}

fn Source.add_rows(self, edit rows: List<Row>) fails Problem {
  from self

  family = @metric.family
  var order = List.filled_by(family.labels.size, at => at)
  order.sort_by(at => names.clean_label(family.labels[at]))
  for position, sample in @metric.samples {
    if sample_fault(family, sample, position) is some(reason) { fail @problem(reason) }
    rows.push(Row { labels: order.map(at => sample.labels[at][..]), value: sample.value })
  }
}

fn sample_fault(family: Family, sample: Sample, position: Int) -> Reason? {
  if sample.labels.size != family.labels.size { return :wrong_label_count(position) }
  match sample.value {
    :count(count) => if count < 0 { :negative_count(position) } else { none }
  }
}

fn Source.problem(self, take reason: Reason) -> Problem {
  Problem { component: @component, family: @metric.family.name, reason }
}
