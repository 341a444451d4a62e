// Writes the lines of the Prometheus text format, version 0.0.4.

import ./families { MergedFamily }
import ./metricspage { Kind }
import ./series { Series }

const special_in_help = ascii_set("\\\n")
const special_in_label = ascii_set("\\\n\"")

pub fn write_family(edit out: Text, family: MergedFamily, all_series: [Series]) {
  if not family.help.is_empty() {
    out.add("# HELP {family.name} ")
    write_escaped(edit out, family.help, special_in_help)
    out.push('\n')
  }

  out.add("# TYPE {family.name} {type_name(family.kind)}\n")
  for series in all_series {
    out.add(family.name)
    write_braced(edit out, label_pairs(family.labels, series.labels))
    match family.kind {
      :counter => out.add(" {series.total.counts[0]}\n")
      :float_counter | :gauge(_) => out.add(" {number_text(series.total.number)}\n")
    }
  }
}

table type_name(kind: Kind) -> Str {
  :counter or :float_counter => "counter"
  :gauge(_)                  => "gauge"
}

// Uses the fewest digits that read back as the same number.
fn number_text(number: F64) -> Text {
  if number.is_finite() { return "{number}" }
  if number.is_nan() { "NaN" } else if number > 0.0 { "+Inf" } else { "-Inf" }
}

// Returns text such as `method="GET",path="/"`.
fn label_pairs(names: [Text], values: [Str]) -> Text {
  var pairs = ""
  for at, name in names {
    if at > 0 { pairs.push(',') }
    pairs.add("{name}=\"")
    write_escaped(edit pairs, values[at], special_in_label)
    pairs.push('"')
  }

  pairs
}

fn write_braced(edit out: Text, pairs: Str) {
  if not pairs.is_empty() { out.add("\{{pairs}}") }
}

fn write_escaped(edit out: Text, text: Str, special: AsciiSet) {
  var rest = text[..]
  while rest.find_in(special) is some(at) {
    out.add(rest[..at])
    out.push('\\')
    out.add(if rest[at] == '\n' { "n" } else { rest[at..at + 1] })
    rest = rest[at + 1..]
  }

  out.add(rest)
}
