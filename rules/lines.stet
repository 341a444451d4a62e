// Says how a family is written as lines of text. Only claims use this.

import ../families { MergedFamily }
import ../metricspage { Metric }
import ../series { Limited }
import ../totals { Total }

// A label and its value, before any escaping.
pub spec data Pair { label: [u8], value: [u8] }

// A series as the page shows it, whether it's kept or is the overflow series.
pub spec data Entry { pairs: [Pair], total: Total }

// A line that isn't a comment.
pub spec data Line { name: [u8], pairs: [Pair], value: [u8] }

pub spec fn as_text(lines: [[u8]]) -> [u8] { lines.flat_map(line => line + "\n") }

pub spec fn family_lines(family: MergedFamily, limited: Limited) -> [[u8]] {
  comments(family) + texts(entries(family, limited).flat_map(entry => entry_lines(family, entry)))
}

pub spec fn comments(family: MergedFamily) -> [[u8]] {
  kind: [u8] = match family.kind {
    :counter | :float_counter => "counter"
    :gauge(_) => "gauge"
    :histogram(_) => "histogram"
  }

  type_line = "# TYPE " + family.name.bytes + " " + kind
  if family.help.size == 0 { return [type_line] }
  ["# HELP " + family.name.bytes + " " + escaped(family.help, is_quoted: false), type_line]
}

pub spec fn entries(family: MergedFamily, limited: Limited) -> [Entry] {
  kept = limited.kept.map(series => Entry {
    pairs: paired(family.labels, series.labels),
    total: series.total,
  })

  total = limited.overflow else return kept
  kept + [Entry { pairs: [Pair { label: "series_overflow", value: "true" }], total }]
}

pub spec fn paired(labels: [Text], values: [Str]) -> [Pair] {
  range_list(0, min(labels.size, values.size))
    .map(at => Pair { label: labels[at], value: values[at] })
}

pub spec fn entry_lines(family: MergedFamily, entry: Entry) -> [Line] {
  name = family.name.bytes
  pairs = entry.pairs
  count = signed_decimal(entry.total.counts.sum())
  number = float_text(entry.total.number)
  match family.kind {
    :counter => [Line { name, pairs, value: count }]
    :float_counter | :gauge(_) => [Line { name, pairs, value: number }]
    :histogram(bounds) => bucket_lines(name, entry, bound_list(bounds)) + [
      Line { name: name + "_sum", pairs, value: number },
      Line { name: name + "_count", pairs, value: count },
    ]
  }
}

pub spec fn bound_list(bounds: [F64]) -> [[u8]] {
  bounds.map(bound => float_text(bound)) + ["+Inf"]
}

// Each bucket's line has the running total up to its bound.
pub spec fn bucket_lines(name: [u8], entry: Entry, bounds: [[u8]]) -> [Line] {
  range_list(0, bounds.size).map(at => Line {
    name: name + "_bucket",
    pairs: entry.pairs + [Pair { label: "le", value: bounds[at] }],
    value: signed_decimal(entry.total.counts.first_items(at + 1).sum()),
  })
}

pub spec fn float_text(number: F64) -> [u8] {
  claim every byte in result { byte is not '\n' | ' ' | '"' | '\\' }

  if number.is_finite() { return digits(number) else "" }
  if number.is_nan() { "NaN" } else if number > 0.0 { "+Inf" } else { "-Inf" }
}

// This is ordinary code, with an optional result, so that a proof can see how Stet prints a float.
fn digits(number: F64) -> Text? { "{number}" }

// Whether Stet prints each of a histogram's bounds differently. It prints a float with the digits
// that identify it, so this is true of any bounds that rise, but the prover doesn't know that.
pub spec fn bounds_print_apart(metrics: [Metric]) -> Bool {
  every metric in metrics {
    if metric.family.kind is :histogram(bounds) { bounds.all_distinct(bound => digits(bound)) }
  }
}

pub spec fn texts(lines: [Line]) -> [[u8]] { lines.map(line => line_text(line)) }

pub spec fn line_text(line: Line) -> [u8] { series_text(line.name, line.pairs) + " " + line.value }

pub spec fn series_text(name: [u8], pairs: [Pair]) -> [u8] {
  if pairs.size == 0 { name } else { name + "\{" + pairs_text(pairs) + "}" }
}

pub spec fn pairs_text(pairs: [Pair]) -> [u8] {
  claim (result.size == 0) == (pairs.size == 0)

  last = pairs.last() else return ""
  before = pairs[..pairs.size - 1]
  if before.size == 0 { pair_text(last) } else { pairs_text(before) + "," + pair_text(last) }
}

pub spec fn pair_text(pair: Pair) -> [u8] {
  pair.label + "=\"" + escaped(pair.value, is_quoted: true) + "\""
}

pub spec fn escaped(text: [u8], is_quoted: Bool) -> [u8] {
  text.flat_map(byte => escaped_byte(byte, is_quoted))
}

pub spec fn escaped_byte(byte: u8, is_quoted: Bool) -> [u8] {
  if byte == '\n' { return "\\n" }
  if byte == '\\' or (is_quoted and byte == '"') { ['\\', byte] } else { [byte] }
}
