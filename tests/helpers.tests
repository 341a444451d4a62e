import metricspage { Buckets, Component, Family, Metric, Problem, Sample, SeriesLimit, render }

// Generated paths and limits are small, so that samples often share a series or are folded.
pub type Path = Int where 0 <= it <= 7
pub type Limit = Int where 1 <= it <= 10

pub fn counter(name: Str, labels: List<Text> = []) -> Family {
  Family { name, kind: :counter, labels }
}

pub fn count(labels: List<Text>, count: Int) -> Sample { Sample { labels, value: :count(count) } }

// A component that has just one family.
pub fn component(name: Str, family: Family, samples: List<Sample> = []) -> Component {
  Component { name, metrics: [Metric { family, samples }] }
}

pub fn text_of(components: [Component]) -> Text { render(components, max_series: 100).text }

pub fn lines(each_line: [Str]) -> Text { each_line.join("\n") + "\n" }

pub fn problem_in(components: [Component], max_series: SeriesLimit = 100) -> Problem? {
  _ = render(components, max_series) catch problem { return problem }
  none
}

// The message of the Problem that the components cause.
pub fn refusal(components: [Component]) -> Text {
  if problem_in(components) is some(problem) { "{problem}" } else { "no problem" }
}

pub fn number(labels: List<Text>, number: F64) -> Sample {
  Sample { labels, value: :number(number) }
}

pub fn histogram(name: Str, bounds: List<F64>, labels: List<Text> = []) -> Family {
  Family { name, kind: :histogram(bounds), labels }
}

pub fn buckets(labels: List<Text>, counts: List<Int>, sum: F64) -> Sample {
  Sample { labels, value: :buckets(Buckets { counts, sum }) }
}
