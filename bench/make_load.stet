// Writes the made-up archive that README.md's times are for into the current folder, as transcripts
// named ms*.txt. It also writes a day's searches in the file `searches`, one on each line. An
// argument sets the number of manuscripts.
import io
import random { Rng }

const pages = 400
const places_per_page = 250
const vocabulary_size = 150_000

// The commonest words are the shortest, and a few words have a letter that isn't ASCII.
fn make_vocabulary(edit rng: Rng) -> List<Text> {
  var words = Set<Text>()
  while words.size < vocabulary_size {
    size = 2 + u64(words.size).bit_width() / 5 + rng.below(1 + u64(words.size).bit_width() / 2)
    var word = if rng.below(100) == 0 { "é" } else { "" }
    for _ in 0..size { word.push_char(Char(u8('a' + rng.below(26)))) }
    words.add(word)
  }

  words.keys()
}

// Follows Zipf's law.
fn draw_word(edit rng: Rng, words: [Text]) -> Str {
  rank = (F64(words.size).pow(rng.float()) - 1.0).to_int_clamped(0, words.size - 1)
  words[rank]
}

// Changes one letter, in one of this many ways.
fn misread(edit rng: Rng, word: Str, ways: Int) -> Text {
  var letters = word.char_list(), text = ""
  way = rng.below(ways)
  letters[way % letters.size] = Char(u8('a' + (way / letters.size + word.size) % 26))
  for letter in letters { text.push_char(letter) }
  text
}

fn draw_rival(edit rng: Rng, words: [Text], word: Str) -> Text {
  match rng.below(100) {
    0..=6 => misread(edit rng, misread(edit rng, word, 260), 260)
    7..=39 => misread(edit rng, word, 3)
    else => draw_word(edit rng, words)
  }
}

fn draw_place(edit rng: Rng, words: [Text], word: Str) -> Text {
  var readings: List<Text> = [word]
  if rng.below(30) == 0 { readings[0] = word.upper_ascii() }
  for _ in 0..rng.below(1 + rng.below(7)) % 5 { readings.push(draw_rival(edit rng, words, word)) }
  if rng.below(6) == 0 { readings.swap(0, readings.size - 1) }

  var line = "{readings[0]}:{if rng.below(5) == 0 { rng.below(4) } else { 0 }}"
  for rival in readings[1..] {
    line.add(" {rival}:{1 + rng.below(if rng.below(100) == 0 { 500 } else { 30 })}")
  }

  line
}

fn draw_search(edit rng: Rng, words: [Text], text: [Str]) -> Text {
  start = rng.below(text.size - 6)
  phrase = match rng.below(20) {
    0 => [if rng.below(2) == 0 { text[start] } else { words[rng.below(10)][..] }].join(" ")
    1 => List.filled_by(2 + rng.below(2), _ => words[rng.below(10)][..]).join(" ")
    else => text[start..start + 2 + rng.below(5)].join(" ")
  }

  "{phrase} -a {rng.below(21)}\n"
}

fn main() {
  manuscripts = Env.args().first()?.to_int() else 500
  var rng = random.new(1), searches = ""
  words = make_vocabulary(edit rng)
  for number in 0..manuscripts {
    text = List.filled_by(pages * places_per_page, _ => draw_word(edit rng, words))
    var transcript = "manuscript Add MS {10_000 + number}\n"
    for i, word in text {
      page = i / places_per_page
      if i % places_per_page == 0 {
        transcript.add("page f.{page / 2 + 1}{if page % 2 == 0 { "r" } else { "v" }}\n")
      }

      transcript.add(if rng.below(500) == 0 { "?" } else { draw_place(edit rng, words, word) })
      transcript.push('\n')
    }

    io.save("./ms{number.zero_pad(3)}.txt", transcript, durable: false)
    for _ in 0..1000 / manuscripts { searches.add(draw_search(edit rng, words, text)) }
  }

  io.save("searches", searches, durable: false)
}
