// Lemmas about writing a family's text a piece at a time.

part of text_format

// The text of some entries' lines.
spec fn entries_text(family: MergedFamily, entries: [Entry]) -> [u8] {
  entries.flat_map(entry => as_text(lines.texts(lines.entry_lines(family, entry))))
}

proof fn family_text_in_parts(family: MergedFamily, limited: Limited) {
  claim as_text(lines.family_lines(family, limited))
    == as_text(lines.comments(family)) + entries_text(family, lines.entries(family, limited))

  text_by_entry(family, lines.entries(family, limited))
}

proof fn text_by_entry(family: MergedFamily, entries: [Entry]) {
  claim as_text(lines.texts(entries.flat_map(entry => lines.entry_lines(family, entry))))
    == entries_text(family, entries)

  if entries.size > 0 {
    text_by_entry(family, entries[1..])
    first = lines.entry_lines(family, entries[0])
    rest = entries[1..].flat_map(entry => lines.entry_lines(family, entry))
    prove entries.flat_map(entry => lines.entry_lines(family, entry)) == first + rest
    prove lines.texts(first + rest) == lines.texts(first) + lines.texts(rest)
    text_of_both(lines.texts(first), lines.texts(rest))
    prove entries_text(family, entries)
      == as_text(lines.texts(first)) + entries_text(family, entries[1..])
  }
}

proof fn needs_no_escape(text: [u8], is_quoted: Bool) {
  require every byte in text {
    byte != '\n' and byte != '\\' and not (is_quoted and byte == '"')
  }

  claim lines.escaped(text, is_quoted) == text
}

proof fn escape_one_more(text: [u8], at: Int, is_quoted: Bool) {
  require 0 <= at < text.size
  require every byte in text[..at] {
    byte != '\n' and byte != '\\' and not (is_quoted and byte == '"')
  }

  claim lines.escaped(text, is_quoted)
    == text[..at]
      + lines.escaped_byte(text[at], is_quoted)
      + lines.escaped(text[at + 1..], is_quoted)
}

proof fn bound_pair(pairs: [Pair], bound: [u8]) {
  require every byte in bound { byte is not '\n' | '"' | '\\' }
  claim lines.pairs_text(pairs + [Pair { label: "le", value: bound }])
    == lines.pairs_text(pairs) + (if pairs.size == 0 { "" } else { "," }) + "le=\"" + bound + "\""
}

proof fn text_of_both(a: [[u8]], b: [[u8]]) { claim as_text(a + b) == as_text(a) + as_text(b) }
