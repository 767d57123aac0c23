// Characters that can't be seen and aren't spelling. Words and phrases are read without them.

// The joiners U+200C and U+200D aren't here, since they're spelling in some scripts.
table is_unseen(c: Char) -> Bool {
  '\u{ad}'                               => true  // A soft hyphen.
  '\u{200b}' or '\u{2060}' or '\u{feff}' => true  // Spaces of no width.
  '\u{61c}' or '\u{200e}' or '\u{200f}'  => true  // Direction marks.
  '\u{202a}'..='\u{202e}'                => true  // Direction embeddings and overrides.
  '\u{2066}'..='\u{2069}'                => true  // Direction isolates.
  else                                   => false
}

pub fn remove(text: Str) -> Text {
  var seen = ""
  for c in text.chars {
    if not is_unseen(c) { seen.push_char(c) }
  }

  seen
}
