// Writes the lines of the Prometheus text format, version 0.0.4.

import ./families { MergedFamily }
import ./metricspage { Kind }
import ./names { bound_label, overflow_label }
import ./series { Limited, Total }

const special_in_help = ascii_set("\\\n")
const special_in_label = ascii_set("\\\n\"")

pub fn write_family(edit out: Text, family: MergedFamily, limited: Limited) {
  if not family.help.is_empty() {
    out.add("# HELP {family.name} ")
    write_escaped(edit out, family.help, special_in_help)
    out.push('\n')
  }

  out.add("# TYPE {family.name} {type_name(family.kind)}\n")
  bounds = bound_texts(family.kind)
  for series in limited.kept {
    write_series(edit out, family, bounds, label_pairs(family.labels, series.labels), series.total)
  }

  if limited.overflow is some(total) {
    write_series(edit out, family, bounds, "{overflow_label}=\"true\"", total)
  }
}

fn write_series(edit out: Text, family: MergedFamily, bounds: [Text], pairs: Str, total: Total) {
  name = family.name
  match family.kind {
    :counter => out.add("{name}{braced(pairs)} {total.counts[0]}\n")
    :float_counter | :gauge(_) => out.add("{name}{braced(pairs)} {number_text(total.number)}\n")
    :histogram(_) => write_histogram(edit out, name, pairs, bounds, total)
  }
}

fn write_histogram(edit out: Text, name: Str, pairs: Str, bounds: [Text], total: Total) {
  running = running_totals(total.counts)
  comma = if pairs.is_empty() { "" } else { "," }
  for at, bound in bounds {
    out.add("{name}_bucket\{{pairs}{comma}{bound_label}=\"{bound}\"} {running[at]}\n")
  }

  labels = braced(pairs)
  out.add("{name}_sum{labels} {number_text(total.number)}\n")
  out.add("{name}_count{labels} {running[running.size - 1]}\n")
}

fn running_totals(counts: [i128]) -> List<i128> {
  claim result.size == counts.size
  claim every at, total in result { total == counts[..at + 1].sum() }

  var totals = List<i128>(), total: i128 = 0
  for count in counts {
    total += count
    totals.push(total)
  }

  totals
}

// The upper bound of each bucket, if the kind has any.
fn bound_texts(kind: Kind) -> List<Text> {
  :histogram(bounds) = kind else return []
  (bounds + [F64.infinity()]).map(number_text)
}

table type_name(kind: Kind) -> Str {
  :counter or :float_counter => "counter"
  :gauge(_)                  => "gauge"
  :histogram(_)              => "histogram"
}

// Uses the fewest digits that read back as the same number.
fn number_text(number: F64) -> Text {
  if number.is_finite() { return "{number}" }
  if number.is_nan() { "NaN" } else if number > 0.0 { "+Inf" } else { "-Inf" }
}

// Returns text such as `method="GET",path="/"`.
fn label_pairs(labels: [Text], values: [Str]) -> Text {
  var pairs = ""
  for at, label in labels {
    if at > 0 { pairs.push(',') }
    pairs.add("{label}=\"")
    write_escaped(edit pairs, values[at], special_in_label)
    pairs.push('"')
  }

  pairs
}

fn braced(pairs: Str) -> Text {
  if pairs.is_empty() { "" } else { "\{{pairs}}" }
}

fn write_escaped(edit out: Text, text: Str, special: AsciiSet) {
  proved require special.has('\n')

  // Whatever the text holds, it stays on the line that it's written to.
  claim out.bytes.count_of('\n') == (old out).bytes.count_of('\n')

  var rest = text[..]
  while rest.find_in(special) is some(at) {
    invariant out.bytes.count_of('\n') == (old out).bytes.count_of('\n')

    out.add(rest[..at])
    out.push('\\')
    out.add(if rest[at] == '\n' { "n" } else { rest[at..at + 1] })
    rest = rest[at + 1..]
  }

  out.add(rest)
}
