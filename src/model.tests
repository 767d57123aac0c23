// A slow and obvious search, written from the spec. It calls none of the program's code. The
// helpers that draw the tests' random inputs are here too.
import random

pub data Rival { word: Text, penalty: Int }
pub type Line = manuscript | page | place(List<Rival>)

data Spot { manuscript: Text, page: Text, number: Int, rivals: List<Rival> }

// A heading is named for its position among the lines.
pub fn transcript_of(lines: [Line]) -> Text {
  var text = "manuscript first\npage first\n"
  for i, line in lines {
    text.add(match line {
      :manuscript => "manuscript M{i}\npage p{i}"
      :page => "page p{i}"
      :place(rivals) if rivals.is_empty() => "?"
      :place(rivals) => rivals.map(rival => "{rival.word}:{rival.penalty}").join(" ")
    })

    text.push('\n')
  }

  text
}

fn spots_of(lines: [Line]) -> List<Spot> {
  var spots = List<Spot>(), manuscript = "first", page = "first", number = 0
  for i, line in lines {
    if line is :place(rivals) {
      number += 1
      spots.push(Spot { manuscript, page, number, rivals })
    } else {
      if line is :manuscript { manuscript = "M{i}" }
      page = "p{i}"
      number = 0
    }
  }

  spots
}

// Returns the total penalty and the printed line, if these places offer the phrase.
fn match_at(run: [Spot], phrase: [Text]) -> (Int, Text)? {
  var total = 0, shown = List<Text>()
  for i, spot in run {
    if spot.manuscript != run[0].manuscript { return none }
    total += try spot.rivals.filter(r => r.word == phrase[i]).map(r => r.penalty).min()
    likeliest =
      try spot.rivals.first_where(r => spot.rivals.all(other => r.penalty <= other.penalty))
    shown.push(
      if likeliest.word == phrase[i] { phrase[i] } else { "[{phrase[i]}|{likeliest.word}]" }
    )
  }

  first = run[0]
  last = run[run.size - 1]
  ending = if last.page == first.page { "" } else { " to {last.page} word {last.number}" }
  words = shown.join(" ")
  (total, "{total}\t{first.manuscript}\t{first.page} word {first.number}{ending}\t{words}\n")
}

pub fn expected_output(lines: [Line], phrase: [Text], allowance: Int) -> Text {
  spots = spots_of(lines)
  var found = List<(Int, Text)>()
  for start in 0..spots.size - phrase.size + 1 {
    one = match_at(spots[start..start + phrase.size], phrase) else continue
    if one.0 <= allowance { found.push(one) }
  }

  found.sorted_by(one => one.0).map(one => one.1).join("")
}

pub fn pick<T: Copy>(edit rng: random.Rng, choices: [T]) -> T { choices[rng.below(choices.size)] }

// The earlier a choice is, the likelier it is to be picked.
fn pick_early<T: Copy>(edit rng: random.Rng, choices: [T]) -> T {
  count = 1 + rng.below(choices.size)
  pick(edit rng, choices[..count])
}

// The first words are the commonest, so that lists of very different lengths meet.
pub fn draw_word(edit rng: random.Rng) -> Text { pick_early(edit rng, ["a", "b", "c", "d", "e"]) }

pub fn draw_lines(edit rng: random.Rng, count: Size, max_penalty: Int) -> List<Line> {
  List.filled_by(count, _ => match rng.below(30) {
    0 => Line.manuscript
    1..=3 => Line.page
    4 => Line.place([])
    else => Line.place(List.filled_by(1 + rng.below(4), _ => {
      Rival { word: draw_word(edit rng), penalty: rng.below(1 + rng.below(max_penalty + 1)) }
    }))
  })
}

// Swaps about half of the words for rare ones, so that there are more words than shelves.
pub fn with_rare_words(edit rng: random.Rng, lines: [Line]) -> List<Line> {
  lines.map(line => {
    :place(rivals) = line else return line
    Line.place(rivals.map(rival => Rival {
      ..rival,
      word: if rng.chance(0.5) { rival.word } else { "w{rng.below(900)}" },
    }))
  })
}

// The characters that words and phrases are read without.
pub const unseen: List<Char> = [
  '\u{ad}', '\u{61c}', '\u{200b}', '\u{200e}', '\u{200f}', '\u{202a}', '\u{202b}', '\u{202c}',
  '\u{202d}', '\u{202e}', '\u{2060}', '\u{2066}', '\u{2067}', '\u{2068}', '\u{2069}', '\u{feff}',
]

// Puts some of them before, between and after the text's characters.
pub fn with_unseen(edit rng: random.Rng, text: Str) -> Text {
  var marked = draw_unseen(edit rng)
  for c in text.chars {
    marked.push_char(c)
    marked.add(draw_unseen(edit rng))
  }

  marked
}

fn draw_unseen(edit rng: random.Rng) -> Text {
  var run = ""
  while rng.chance(0.3) { run.push_char(pick(edit rng, unseen)) }
  run
}

// Unicode's White_Space characters.
pub const white_space: List<Char> = [
  '\t', '\n', '\u{b}', '\u{c}', '\r', ' ', '\u{85}', '\u{a0}', '\u{1680}', '\u{2000}', '\u{2001}',
  '\u{2002}', '\u{2003}', '\u{2004}', '\u{2005}', '\u{2006}', '\u{2007}', '\u{2008}', '\u{2009}',
  '\u{200a}', '\u{2028}', '\u{2029}', '\u{202f}', '\u{205f}', '\u{3000}',
]

// A pattern, before it's written as text. It has choices, and each is a list of items.
pub type Atom = plain(Char) | any_one | any_run
pub type Item = atom(Atom) | brackets(List<List<Atom>>)
pub data Pattern { choices: List<List<Item>> }

fn Atom.text(self) -> Text {
  match self {
    :plain(c) => if "*?|()\\".contains("{c}") { "\\{c}" } else { "{c}" }
    :any_one => "?"
    :any_run => "*"
  }
}

fn Item.text(self) -> Text {
  match self {
    :atom(atom) => atom.text()
    :brackets(choices) =>
      "(" + choices.map(atoms => atoms.map(atom => atom.text()).join("")).join("|") + ")"
  }
}

pub fn Pattern.text(self) -> Text {
  @choices.map(items => items.map(item => item.text()).join("")).join("|")
}

pub const marks = ".,;:!?/()[]\"'\u{2018}\u{2019}\u{201c}\u{201d}\u{ab}\u{bb}\u{b7}\u{b6}"

// Tries every way to drop marks, to choose, and to share the characters among the stars.
pub fn Pattern.fits(self, word: Str) -> Bool {
  chars = word.char_list()
  for start in 0..chars.size {
    for end in start + 1..=chars.size {
      if not (chars[..start] + chars[end..]).all(c => marks.contains("{c}")) { continue }
      if @choices.any(items => spells(items, chars[start..end])) { return true }
    }
  }

  false
}

fn spells(items: [Item], chars: [Char]) -> Bool {
  first = items.first() else return chars.is_empty()
  rest = items[1..]
  match first {
    :atom(:plain(c)) => chars.first() == c and spells(rest, chars[1..])
    :atom(:any_one) => chars.size > 0 and spells(rest, chars[1..])
    :atom(:any_run) => spells(rest, chars) or (chars.size > 0 and spells(items, chars[1..]))
    :brackets(choices) =>
      choices.any(atoms => spells(atoms.map(atom => Item.atom(atom)) + rest, chars))
  }
}

// They're all folded already, and some are marks or have a meaning in a pattern.
fn draw_char(edit rng: random.Rng) -> Char {
  chars = "abé,“?(*|\\𐐨".char_list()
  pick_early(edit rng, chars)
}

pub fn draw_spelling(edit rng: random.Rng, max_size: Size) -> Text {
  List.filled_by(1 + rng.below(max_size), _ => "{draw_char(edit rng)}").join("")
}

fn draw_atom(edit rng: random.Rng) -> Atom {
  match rng.below(5) {
    0 => :any_one
    1 => :any_run
    else => :plain(draw_char(edit rng))
  }
}

fn draw_item(edit rng: random.Rng) -> Item {
  if rng.chance(0.7) { return :atom(draw_atom(edit rng)) }
  :brackets(List.filled_by(1 + rng.below(3), _ => {
    List.filled_by(rng.below(3), _ => draw_atom(edit rng))
  }))
}

pub fn draw_pattern(edit rng: random.Rng, max_items: Size) -> Pattern {
  Pattern {
    choices: List.filled_by(1 + rng.below(3), _ => {
      List.filled_by(1 + rng.below(max_items), _ => draw_item(edit rng))
    }),
  }
}

// Of the readings that fit, it's the cheapest. A tie goes to the likeliest, or else to the first in
// code-point order.
fn word_used(rivals: [Rival], pattern: Pattern) -> Text? {
  likeliest = try rivals.first_where(r => rivals.all(other => r.penalty <= other.penalty))
  fitting = rivals.filter(r => pattern.fits(r.word))
  fitting.min_by(r => (r.penalty, r.word != likeliest.word, r.word.char_list()))?.word
}

pub fn expected_pattern_output(lines: [Line], phrase: [Pattern], allowance: Int) -> Text {
  spots = spots_of(lines)
  var found = List<(Int, Text)>()
  for start in 0..spots.size - phrase.size + 1 {
    run = spots[start..start + phrase.size]
    used = List.filled_by(run.size, i => word_used(run[i].rivals, phrase[i])).filter_map(w => w)
    if used.size < phrase.size { continue }
    one = match_at(run, used) else continue
    if one.0 <= allowance { found.push(one) }
  }

  found.sorted_by(one => one.0).map(one => one.1).join("")
}

// Gives each reading one of `count` drawn spellings.
pub fn with_spellings(edit rng: random.Rng, lines: [Line], count: Size) -> List<Line> {
  spellings = List.filled_by(count, _ => draw_spelling(edit rng, 2 + count / 200))
  lines.map(line => {
    :place(rivals) = line else return line
    Line.place(rivals.map(rival => Rival { ..rival, word: pick(edit rng, spellings) }))
  })
}

// Strikes out each line that starts on the same page as one above it, as a reader would by hand.
pub fn one_per_page(output: Str) -> Text {
  var kept = "", called_up = Set<(Text, Text)>()
  for line in output.lines() {
    [_, manuscript, reference, _] = line.split('\t').list() else panic("it has four columns")
    if called_up.add((manuscript, reference.cut_text(" word ").0)) { kept.add("{line}\n") }
  }

  kept
}
