// Characters that can't be seen and aren't spelling. Words and phrases are read without them.
import unicode

// The joiners U+200C and U+200D aren't here, since they're spelling in some scripts.
table is_unseen(c: Char) -> Bool {
  '\u{ad}'                               => true  // A soft hyphen.
  '\u{200b}' or '\u{2060}' or '\u{feff}' => true  // Spaces of no width.
  '\u{61c}' or '\u{200e}' or '\u{200f}'  => true  // Direction marks.
  '\u{202a}'..='\u{202e}'                => true  // Direction embeddings and overrides.
  '\u{2066}'..='\u{2069}'                => true  // Direction isolates.
  else                                   => false
}

spec fn is_listed(code: Int) -> Bool {
  [0xad, 0x61c, 0x200b, 0x200e, 0x200f, 0x2060, 0xfeff].has(code)
    or 0x202a <= code <= 0x202e
    or 0x2066 <= code <= 0x2069
}

pub fn remove(text: Str) -> Text {
  claim utf8_chars(result) == utf8_chars(text).filter(code => not is_listed(code))

  var seen = ""
  for c in text.chars {
    if not is_unseen(c) { seen.push_char(c) }
  }

  seen
}

// Adding one anywhere makes no difference.
pub proof fn adding_changes_nothing(marked: Str, plain: Str, before: Str, c: Char, after: Str) {
  require is_listed(Int(c))
  require utf8_chars(plain) == utf8_chars(before) + utf8_chars(after)
  require utf8_chars(marked) == utf8_chars(before) + [Int(c)] + utf8_chars(after)
  claim remove(marked) == remove(plain)

  // The two have the same characters, and characters decide a text's bytes.
  unicode.utf8_round_trips_text(remove(marked))
  unicode.utf8_round_trips_text(remove(plain))
}
