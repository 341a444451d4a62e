// Says which input has to give a page, and which has to be refused. Only claims use this.

import ../metricspage { Component, Family, Kind, Metric, Sample }
import ../names { family_spelling, label_spelling, names_taken }
import ../problem { Problem }

pub spec fn metrics_of(components: [Component]) -> [Metric] {
  components.flat_map(component => component.metrics)
}

// Whether two different names would have one spelling.
pub spec fn has_conflict(metrics: [Metric]) -> Bool {
  any a in metrics {
    any b in metrics {
      names_conflict(a.family, b.family) or labels_conflict(a.family, b.family)
    }
  }
}

pub spec fn names_conflict(a: Family, b: Family) -> Bool {
  a.name != b.name
    and share_a_name(family_spelling(a.name), a.kind, family_spelling(b.name), b.kind)
}

pub spec fn share_a_name(name: [u8], kind: Kind, other: [u8], other_kind: Kind) -> Bool {
  any taken in names_taken(name, kind) { names_taken(other, other_kind).has(taken) }
}

pub spec fn labels_conflict(a: Family, b: Family) -> Bool {
  a.name == b.name and any x in a.labels {
    any y in b.labels { x != y and label_spelling(x) == label_spelling(y) }
  }
}

pub spec fn is_conflict(problem: Problem) -> Bool {
  problem.reason is :name_conflict(_) | :label_conflict(_)
}

// If the problem is a conflict, it has two different names that were declared, and that both need
// its spelling.
pub spec fn names_the_clash(problem: Problem, metrics: [Metric]) -> Bool {
  match problem.reason {
    :name_conflict(clash) => clash.first != clash.second
      and clash.second == problem.family
      and (any metric in metrics { takes_name(metric.family, clash.first, clash.spelling) })
      and (any metric in metrics { takes_name(metric.family, clash.second, clash.spelling) })
    :label_conflict(clash) => clash.first != clash.second
      and label_spelling(clash.first) == clash.spelling
      and label_spelling(clash.second) == clash.spelling
      and (any metric in metrics { has_label(metric.family, problem.family, clash.first) })
      and (any metric in metrics { has_label(metric.family, problem.family, clash.second) })
    else => true
  }
}

pub spec fn takes_name(family: Family, given: [u8], spelling: [u8]) -> Bool {
  family.name == given and names_taken(family_spelling(given), family.kind).has(spelling)
}

pub spec fn has_label(family: Family, name: [u8], label: [u8]) -> Bool {
  family.name == name and any given in family.labels { given == label }
}

// Whether nothing is wrong with the input, unless it's a conflict.
pub spec fn is_well_formed(metrics: [Metric]) -> Bool {
  are_declared_well(metrics) and every metric in metrics { has_fitting_samples(metric) }
}

pub spec fn are_declared_well(metrics: [Metric]) -> Bool {
  every a in metrics {
    is_sound(a.family) and every b in metrics {
      if a.family.name == b.family.name { agree(a.family, b.family) }
    }
  }
}

pub spec fn is_sound(family: Family) -> Bool {
  family.name.size > 0
    and (if family.kind is :histogram(bounds) { are_sound_bounds(bounds) })
    and (every pin in family.pins { pin.size == family.labels.size })
    and every at, label in family.labels {
      label.size > 0
        and is_free(label_spelling(label), family.kind)
        and every earlier in 0..at { family.labels[earlier] != label }
    }
}

pub spec fn are_sound_bounds(bounds: [F64]) -> Bool {
  every at, bound in bounds { bound.is_finite() and (at == 0 or bounds[at - 1] < bound) }
}

// Whether the page never adds a label with this spelling.
pub spec fn is_free(label: [u8], kind: Kind) -> Bool {
  label != "series_overflow" and not (label == "le" and kind is :histogram(_))
}

pub spec fn agree(a: Family, b: Family) -> Bool {
  a.kind == b.kind and has_labels_of(a, b) and has_labels_of(b, a)
}

pub spec fn has_labels_of(a: Family, b: Family) -> Bool {
  every y in b.labels {
    any x in a.labels { label_spelling(x) == label_spelling(y) }
  }
}

pub spec fn has_fitting_samples(metric: Metric) -> Bool {
  every sample in metric.samples { fits(metric.family, sample) }
}

pub spec fn fits(family: Family, sample: Sample) -> Bool {
  sample.labels.size == family.labels.size and match family.kind {
    :counter => sample.value is :count(count) and count >= 0
    :float_counter => sample.value is :number(number) and number >= 0.0
    :gauge(_) => sample.value is :number(_)
    :histogram(bounds) => sample.value is :buckets(buckets)
      and buckets.counts.size == bounds.size + 1
      and every count in buckets.counts { count >= 0 }
  }
}
