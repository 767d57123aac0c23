import random
import ./model { pick }

// Returns those of the words that fit.
fn fitting(spelling: Str, words: Str) -> Text {
  pattern = parse(spelling)
  var matcher = Matcher.new(pattern)
  words.words().filter(word => matcher.fits(word)).join(" ")
}

test "stars, question marks, choices and brackets" {
  words = "king kyng kynge kng rex kingdom"
  expect fitting("king|rex", words) == "king rex"
  expect fitting("k(i|y)ng(e|)", words) == "king kyng kynge"
  expect fitting("k?ng", words) == "king kyng"
  expect fitting("k*ng", words) == "king kyng kng"
  expect fitting("k(*m|?ng?)|?e*", words) == "kynge rex kingdom"
  expect fitting("*", words) == words
}

test "a pattern is folded, and a question mark is one code point" {
  expect fitting("CAF?", "café cafe caf cafés") == "café cafe"
  expect fitting("CAFE\u{301}", "café cafe") == "café"
  expect fitting("stra?e", "strasse") == "" and fitting("Stra??e", "strasse") == "strasse"
  expect fitting(each("Straße", "Stra\\ße", "ſtra\u{ad}sse"), "strasse") == "strasse"
  expect fitting(each("*Σ", "λογος", "ΛΟΓΟΣ*"), transcript.word_key("λογος")) != ""
}

test "a backslash makes the next character plain, and others stand for themselves" {
  expect fitting(`why\?`, "why whys why? why?!") == "why? why?!"
  expect fitting(`a\|b|\(\*\\\)`, `a b a|b (*\) (x\)`) == `a|b (*\)`
  expect fitting("[ab].+", "a a. ab [ab].+") == "[ab].+"
}

test "marks may be dropped from a word's ends, but the pattern's own count" {
  expect fitting("king", "king king, “king!” king's kingdom k.ing -king") == "king king, “king!”"
  expect fitting("king,", `"king," king king.,`) == `"king,"`
}

test "dropping marks has to leave a character" {
  expect fitting(each("()", "(|)", "(a|)"), ". ... b") == ""
  expect fitting(each("*", "?", ",|."), ". .,;") == ". .,;"
}

test "just the listed characters are marks" {
  for code in 0..0x3100 {
    c = Char.of(u32(code)) else continue
    expect is_mark(c) == model.marks.contains("{c}")
  }
}

test "a bad pattern is refused with its first fault" {
  (spellings, fault) = each(
    (`K(i|yng ( a(| a(\) (a\`, Fault.unclosed),
    (`) a)( (a)) \(a)`, Fault.unopened),
    ("((a)) (a|(b)) a((", Fault.nested),
    ("| |a a| a||b (a)| |)", Fault.empty_choice),
    (`\ a\ a\\\ a|\`, Fault.lone_escape),
  )

  for spelling in spellings.words() {
    expect parse(spelling) fails BadPattern { spelling: quoted, fault: found }
      and quoted == spelling
      and found == fault
  }
}

test "a pattern fits just the words that the model says, however little is remembered" (seed: u32) {
  var rng = random.new(seed)
  drawn = model.draw_pattern(edit rng, 4)
  pattern = parse(drawn.text())
  var matcher = Matcher.new(pattern, rng.below(4000))
  for _ in 0..40 {
    word = model.draw_spelling(edit rng, 6)
    expect matcher.fits(word) == drawn.fits(word)
    expect matcher.may_fit(word.first_bytes(rng.below(word.size + 1))) or not drawn.fits(word)
  }
}

test "many stars or brackets don't stall it" {
  long = "a".repeat(200)
  for piece in ["*a", "(a|)", "(a|a)", "(*|*a)"] {
    expect fitting(piece.repeat(40) + "b", long) == ""
  }

  expect fitting("*a".repeat(40), long) == long
}

test "a pattern with very many states is matched in bounded memory" {
  pattern = parse("*a" + "?".repeat(20))
  var matcher = Matcher.new(pattern, 5000), rng = random.new(1)
  for _ in 0..50 {
    word = List.filled_by(40, _ => if rng.chance(0.5) { "a" } else { "é" })
    expect matcher.fits(word.join("")) == (word[19] == "a")
    expect matcher.states.size < 50
  }
}

fn draw_name(edit rng: random.Rng) -> Text {
  List.filled_by(rng.between(3, 8), _ => "{Char(u8('a' + rng.below(26)))}").join("")
}

// A state's size is what it costs to read a character from there, and to remember the state.
test "a character costs no more for a longer list of names, whatever is around them" (seed: u32) {
  var rng = random.new(seed)
  names = List.filled_by(rng.between(1, 300), _ => draw_name(edit rng))
  around = ["", "*", "?*", "*?", "(x|)*", "*(x|y|)", "*x*"]
  (before, after) = (pick(edit rng, around), pick(edit rng, around))
  pattern = parse(match rng.below(3) {
    0 => "{before}({names.join("|")}){after}"
    1 => names.map(name => "{before}{name}{after}").join("|")
    else => names.map(name => "{before}{name[..2]}({name[2..]}|x){after}").join("|")
  })

  var matcher = Matcher.new(pattern)
  for name in names.first_items(10) {
    expect matcher.fits("x{name}x") or before == "" or after == ""
    _ = matcher.fits("“{name}{draw_name(edit rng)}")
  }

  expect (matcher.states.map(state => Int(state.next.size)).max() else 0) <= 30
}

// With so few characters, most choices begin as another does.
test "many choices fit just the words that the model says, however little is remembered" (
  seed: u32,
) {
  var rng = random.new(seed), choices = List<List<model.Item>>()
  for _ in 0..rng.between(2, 12) {
    shared = rng.choice(choices) else []
    ending = model.draw_spelling(edit rng, 2).char_list().map(c => model.Item.atom(:plain(c)))
    choices.push(
      shared.first_items(rng.below(4)) + model.draw_pattern(edit rng, 2).choices[0] + ending
    )
  }

  drawn = model.Pattern { choices }
  pattern = parse(drawn.text())
  var matcher = Matcher.new(pattern, rng.below(4000))
  for _ in 0..60 {
    word = model.draw_spelling(edit rng, 6)
    expect matcher.fits(word) == drawn.fits(word)
  }
}
