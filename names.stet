// Cleans names so that a collector can read them, and finds those that then clash.

import ./metricspage { Kind }

pub const bound_label = "le"
pub const overflow_label = "series_overflow"

// Returns a name that has only ASCII letters, digits, `_` and `:`, and doesn't start with a digit.
// Each other character becomes `_`, and a leading digit gets a `_` before it.
pub fn clean_family(name: Str) -> Text {
  claim result == family_spelling(name)
  claim is_identifier(result.bytes) and result.is_empty() == name.is_empty()

  clean(name, allows_colon: true)
}

// Cleans as for a family, except that a label can't have `:`, and starts with at most one `_`.
// Collectors keep labels that start with two for themselves, and `__name__` would rename a series.
pub fn clean_label(name: Str) -> Text {
  claim result == label_spelling(name)
  claim is_identifier(result.bytes) and result.is_empty() == name.is_empty()
  claim not result.has(':') and not result.starts_with("__")

  spelling = clean(name, allows_colon: false)
  underscores = spelling.bytes.find_where(byte => byte != '_') else spelling.size
  spelling[max(underscores - 1, 0)..]
}

fn clean(name: Str, allows_colon: Bool) -> Text {
  claim result == cleaned(utf8_chars(name), allows_colon)
  claim is_identifier(result.bytes) and result.is_empty() == name.is_empty()
  claim allows_colon or not result.has(':')

  var spelling = ""
  spec var done = List<Int>()
  for char in name.chars {
    invariant done + utf8_chars(_rest) == utf8_chars(name)
    invariant spelling == cleaned(done, allows_colon)

    spec done = done + [Int(char)]
    if spelling.is_empty() and char is '0'..='9' { spelling.push('_') }
    is_allowed = char is 'a'..='z' | 'A'..='Z' | '0'..='9' or (allows_colon and char == ':')
    spelling.push_char(if is_allowed { char } else { '_' })
  }

  spelling
}

// The names that a family's lines use, which no other family may.
pub fn spellings(name: Str, kind: Kind) -> List<Text> {
  claim result.map(spelling => spelling.bytes) == names_taken(name, kind)

  if kind is :histogram(_) { [name, "{name}_bucket", "{name}_sum", "{name}_count"] } else { [name] }
}

// Whether the page may add a label with this clean name to such a family's lines.
pub fn is_reserved(label: Str, kind: Kind) -> Bool {
  label == overflow_label or (label == bound_label and kind is :histogram(_))
}

// Returns the positions of two spellings that are the same, if there are any.
pub fn find_clash(spellings: [Str]) -> (Int, Int)? {
  claim if result is some((earlier, later)) {
    0 <= earlier < later < spellings.size and spellings[earlier] == spellings[later]
  } else {
    every later in 0..spellings.size {
      every earlier in 0..later { spellings[earlier] != spellings[later] }
    }
  }

  var seen = Map<Str, Int>()
  for at, spelling in spellings {
    if seen.get(spelling) is some(earlier) { return (earlier, at) }
    seen[spelling] = at
  }

  none
}

// How a family's name is written on the page.
pub spec fn family_spelling(name: [u8]) -> [u8] {
  opaque

  claim is_identifier(result)
  claim (result.size > 0) == (utf8_chars(name).size > 0)

  cleaned(utf8_chars(name), allows_colon: true)
}

// How a label's name is written on the page.
pub spec fn label_spelling(name: [u8]) -> [u8] {
  opaque

  claim is_identifier(result)

  spelling = cleaned(utf8_chars(name), allows_colon: false)
  underscores = spelling.find_where(byte => byte != '_') else spelling.size
  spelling[max(underscores - 1, 0)..]
}

// The names that a collector takes to be a family's.
pub spec fn names_taken(name: [u8], kind: Kind) -> [[u8]] {
  if kind is :histogram(_) {
    [name, name + "_bucket", name + "_sum", name + "_count"]
  } else {
    [name]
  }
}

spec fn cleaned(chars: [Int], allows_colon: Bool) -> [u8] {
  claim is_identifier(result)

  bytes = chars.map(char => {
    is_allowed = char is 'a'..='z' | 'A'..='Z' | '0'..='9' or (allows_colon and char == ':')
    if is_allowed { u8(char) } else { u8('_') }
  })

  if bytes.size > 0 and bytes[0] is '0'..='9' { "_" + bytes } else { bytes }
}

pub spec fn is_identifier(name: [u8]) -> Bool {
  (every byte in name { byte is 'a'..='z' | 'A'..='Z' | '0'..='9' | '_' | ':' })
    and (name.size == 0 or name[0] is not '0'..='9')
}
