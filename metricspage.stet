// Renders measurements as a page in the Prometheus text format.

pub module

import ./families { MergedFamily }
import ./memory as memories { Remembered }
import ./problem
import ./proofs/reading_back
import ./proofs/repeats
import ./proofs/sections as lemmas
import ./rules/folding
import ./rules/history { Rendering }
import ./rules/input
import ./rules/layout { Section }
import ./rules/lines
import ./rules/reading
import ./series { Limited }
import ./text_format
import ./totals
import ./with_memory
import ./without_memory

pub type Problem = problem.Problem
pub type Reason = problem.Reason
pub type Conflict = problem.Conflict

// What `render_with_memory` needs to know of the last page. `Memory()` is an empty one.
pub type Memory = memories.Memory

// The Content-Type header to serve a page with.
pub const content_type = "text/plain; version=0.0.4; charset=utf-8"

// Declares a metric. Its name and its labels' names are cleaned when the page is written.
pub data Family {
  name: Text,
  kind: Kind,
  help: Text = "",
  labels: List<Text> = [],
  // Replaces the page's limit. If several components give one, the lowest applies.
  max_series: SeriesLimit? = none,
  // Combinations that get their own lines before any others do. Each has a value for each of
  // `labels`, in that order. A family has the pins of all its declarations.
  pins: List<List<Text>> = [],
}

// The most series that a family may have on the page, including its overflow series. All of a
// histogram's lines for one combination of label values count as one series.
pub type SeriesLimit = Int where it >= 1

// How many pages in a row an absent combination's place is saved for, and a pin or a family's own
// limit stays in force with no declaration.
pub type Wait = Int where it >= 0

pub type Kind =
  | counter  // Takes `:count` values, and its totals are exact.
  | float_counter  // Takes `:number` values that aren't negative or NaN, such as CPU seconds.
  | gauge(Combine)  // Takes any `:number` values.
  | histogram(List<F64>)  // Takes `:buckets`. Holds their upper bounds, finite and rising.

// How a gauge's samples become one value when they share a series. A sum suits queue lengths, but
// would make nonsense of temperatures. A NaN among the samples always gives NaN.
pub type Combine = sum | min | max

// A current measurement. `labels` has a value for each of its family's labels, in that order.
pub data Sample { labels: List<Text> = [], value: Value }

pub type Value = count(Int) | number(F64) | buckets(Buckets)

// `counts` has the number of observations that fell in each bucket alone, and not running totals.
// It has one for each bound, and then one for what was above them all. `sum` is the sum of the
// observed values.
pub data Buckets { counts: List<Int>, sum: F64 }

// One family's samples, from one component.
pub data Metric { family: Family, samples: List<Sample> }

// A part of a service that has measurements. Its name is only used to describe a Problem.
pub data Component { name: Text, metrics: List<Metric> = [] }

pub fn Component.add(edit self, take family: Family, take samples: List<Sample>) {
  // Nothing is dropped or replaced on its way to `render`, even if the family is already there.
  claim identical(@metrics, old @metrics + [Metric { family, samples }]) and @name == old @name

  @metrics.push(Metric { family, samples })
}

// `folds` has an entry for each family that has an overflow series, in the page's order.
pub data Page { text: Text, folds: List<Fold> }

// What went into one family's overflow series, in the page's spelling and order. Each of the
// `combinations` has a value for each of the `labels`. `lost` has those that held a place until
// this page, and so make the overflow series jump, though a newcomer can too. It's always empty for
// a page with no memory.
pub data Fold {
  family: Text,
  max_series: SeriesLimit,  // The limit that was in force.
  labels: List<Text>,
  combinations: List<List<Text>>,
  lost: List<List<Text>> = [],
}

// Writes one page for all the components. Families that have the same name are merged, and so are
// samples that have the same label values. `max_series` is for families with no limit of their own.
//
// In a family that's over its limit, the pinned series and then the first ones keep their lines,
// and the rest are folded into one that's labeled `series_overflow="true"`.
pub fn render(components: [Component], max_series: SeriesLimit) -> Page fails Problem {
  spec metrics = input.metrics_of(components)

  // The exception is for an i128 overflow, which would take 2^64 counts in one series.
  claim never panics except [totals.running_totals]

  // Different names never share a spelling on a page, and sound input always gets one.
  claim succeeds == (input.is_well_formed(metrics) and not input.has_conflict(metrics))

  // So if a conflict is all that's wrong, it's reported as one. None is reported that isn't there.
  claim if fails refusal {
    if input.is_conflict(refusal) {
      input.has_conflict(metrics)
    } else {
      not input.is_well_formed(metrics)
    }
  }

  // A conflict is reported with two names that really clash, and the spelling that they share.
  claim if fails refusal { input.names_the_clash(refusal, metrics) }

  // The text and the report come from the components' samples, with no count lost or invented.
  claim if succeeds { layout.is_page_of(result, metrics, max_series) }

  // No series appears twice. The condition is about Stet's own printing of floats, and is tested.
  claim if succeeds and lines.bounds_print_apart(metrics) {
    reading.has_no_series_twice(result.text)
  }

  // Each family's lines stay together.
  claim if succeeds {
    every metric in metrics { reading.keeps_together(result.text, metric.family) }
  }

  var page = Page { text: "", folds: [] }
  merged = families.merge(components)
  spec var sections = List<Section>()
  for at, family in merged {
    invariant identical(sections.map(section => section.family), merged[..at])
    invariant layout.shows(page, sections)
    invariant every section in sections { layout.is_folded_in_order(section, max_series) }

    limit = family.max_series else max_series
    limited = without_memory.merge_and_fold(family.kind, family.rows, family.pins, limit)
    spec section = Section { family, limit, pins: family.pins, limited }
    proof lemmas.totals_reach_samples(section, metrics)
    proof lemmas.one_more_section(sections, section)
    spec sections = sections + [section]

    page.add_family(family, limited, limit)
  }

  proof reading_back.families_stay_together(sections, metrics)
  proof repeats.no_series_repeats(sections, metrics)
  page
}

// Writes a page as `render` does, except that a series keeps its line from one page to the next.
// Pass the memory that the last page returned, or `Memory()` for the first. An absent series' place
// is saved for `wait` pages, and a pin or a family's limit that's left out lasts as long. README.md
// says how places are dealt.
pub fn render_with_memory(
  components: [Component],
  max_series: SeriesLimit,
  memory: Memory,
  wait: Wait,
) -> (Page, Memory) fails Problem {
  spec metrics = input.metrics_of(components)

  // The exceptions are for i128 overflows, which would take 2^64 counts in one series.
  claim never panics except [totals.running_totals, totals.count_in_all_columns]

  // The same input is refused as by `render`, whatever the memory.
  claim succeeds == (input.is_well_formed(metrics) and not input.has_conflict(metrics))
  claim if fails refusal {
    input.names_the_clash(refusal, metrics)
      and if input.is_conflict(refusal) {
        input.has_conflict(metrics)
      } else {
        not input.is_well_formed(metrics)
      }
  }

  // No count is lost or invented, pins and limits last for the wait, pins go first, and only a pin
  // frees what was folded.
  // proofs/growth.stet goes on from here to show that no line falls.
  claim if succeeds {
    history.is_page_between(
      Rendering { page: result.0, metrics, max_series, wait },
      memory,
      result.1,
    )
  }

  claim if succeeds and lines.bounds_print_apart(metrics) {
    reading.has_no_series_twice(result.0.text)
  }

  claim if succeeds {
    every metric in metrics { reading.keeps_together(result.0.text, metric.family) }
  }

  var page = Page { text: "", folds: [] }
  merged = families.merge(components)
  var next = memory.of_missing(merged, wait)
  spec var sections = List<Section>()
  for at, family in merged {
    invariant identical(sections.map(section => section.family), merged[..at])
    invariant layout.shows(page, sections)
    invariant every section in sections { layout.is_section_of(section, metrics) }
    invariant every section in sections { history.is_in_force(section, memory, max_series, wait) }
    invariant every section in sections { history.frees_only_pins(section, memory) }
    invariant every section in sections { history.serves_pins(section, memory) }
    invariant every section in sections { history.remembers_fold(section, next) }
    invariant every section in sections { history.remembers_in_force(section, memory, next, wait) }
    invariant every later in merged[at..] { not next.has(later.name) }

    last = memory.recall(family)
    in_force = last.in_force.next(family.max_series, family.pins, wait)
    limit = in_force.limit(of_page: max_series)
    pins = in_force.pin_list()
    (limited, places) =
      with_memory.merge_and_deal(family.kind, family.rows, pins, limit, last, wait)
    spec section = Section { family, limit, pins, limited }
    proof lemmas.totals_reach_samples(section, metrics)
    prove history.is_in_force(section, memory, max_series, wait)
    prove history.frees_only_pins(section, memory) and history.serves_pins(section, memory)
    prove every earlier in sections { earlier.family.name != family.name }

    page.add_family(family, limited, limit)
    prove limited.overflow is none or places.has_folded(limited.folded[0])
    overflow = memories.overflow_to_remember(limited.overflow)
    next.remember(family.name, Remembered { labels: family.labels, in_force, places, overflow })
    prove if limited.overflow is some(total) { next.has_overflow(family.name, total.counts) }
    prove history.remembers_fold(section, next)
    prove every earlier in sections { history.remembers_fold(earlier, next) }
    prove history.remembers_in_force(section, memory, next, wait)
    prove every earlier in sections { history.remembers_in_force(earlier, memory, next, wait) }
    spec sections = sections + [section]
  }

  proof reading_back.families_stay_together(sections, metrics)
  proof repeats.no_series_repeats(sections, metrics)
  (page, next)
}

fn Page.add_family(edit self, family: MergedFamily, limited: Limited, limit: SeriesLimit) {
  proved require folding.has_every_column(limited, family.kind)
  proved require every kept in limited.kept { kept.labels.size == family.labels.size }

  text_format.write_family(edit @text, family, limited)
  if limited.folded.is_empty() { return }
  @folds.push(Fold {
    family: family.name,
    max_series: limit,
    labels: family.labels,
    combinations: limited.folded.map(values => values.map(value => copy value)),
    lost: limited.lost.map(values => values.map(value => copy value)),
  })
}
