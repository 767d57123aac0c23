// The sorted vocabulary, which is in front of the lists: a search finds a word's number here, and
// that leads to its places.
//
// It's a tree, with a set of records for each level. A record is a node of up to 64 keys in order.
// It has their count in 1 byte, a word's number and its count of places for each, in 4 bytes each,
// and then the keys (strings.stet). The lowest level has every word, and each level above has the
// first word of each node below it. The top level has one node.
import file_changes { Writer }
import parallel
import ./bad_index { BadIndex }
import ./blocks { WordId }
import ./lexicon { Keys }
import ./parts { PartFile }
import ./records { Records }
import ./strings

const node_size = 64

pub data Entry { word: WordId, place_count: u32 }

// Most keys can be put in order by their first few bytes alone.
pub data Sortable { prefix: u64, entry: Entry }

// The words are first divided by their first two bytes. Then each part is sorted in a core's cache.
pub inline fn sort(keys: Keys, place_count: fn(WordId) -> u32) -> List<Sortable> {
  part_count = if keys.count() < 1 << 12 { 1 } else { 1 << 16 }
  var next = List.filled(part_count, 0), total = 0
  for word in 1..keys.count() { next[part_of(prefix_of(keys, word), part_count)] += 1 }
  for edit count in next { total += replace(edit count, total) }

  bounds = next + [total]
  var sorted = List.filled(total, Sortable { prefix: 0, entry: Entry { word: 0, place_count: 0 } })
  for number in 1..keys.count() {
    (word, prefix) = (WordId(number), prefix_of(keys, number))
    edit at = next[part_of(prefix, part_count)]
    sorted[at] = Sortable { prefix, entry: Entry { word, place_count: place_count(word) } }
    at += 1
  }

  parallel.parts(edit sorted, bounds, (_, edit part) => sort_part(edit part, keys))
  sorted
}

inline fn prefix_of(keys: Keys, word: Size) -> u64 {
  keys.get(word).load_le64_padded().swap_bytes()
}

inline fn part_of(prefix: u64, part_count: Size) -> Int { Int(prefix >> 48) & (part_count - 1) }

fn sort_part(edit part: [Sortable], keys: Keys) {
  part.sort_by_int(word => Int(word.prefix >> 8))
  var start = 0
  for end in 1..=part.size {
    if end < part.size and part[end].prefix >> 8 == part[start].prefix >> 8 { continue }
    if end - start > 1 { part[start..end].sort_by(word => keys.get(word.entry.word)) }
    start = end
  }
}

// Returns the levels, from the top down.
pub fn write(edit out: Writer, keys: Keys, take words: List<Sortable>) -> List<Records> {
  var levels = List<Records>(), level = words
  while not level.is_empty() {
    node_count = level.size.ceil_div(node_size)
    levels.push(records.write(edit out, node_count, (node, edit record) => {
      write_node(edit record, keys, level.chunk_up_to(node, node_size))
    }))

    if node_count == 1 { break }
    level = List.filled_by(node_count, node => level[node * node_size])
  }

  levels.reversed()
}

fn write_node(edit out: List<u8>, keys: Keys, words: [Sortable]) {
  texts = words.map(word => keys.get(word.entry.word))
  for text in texts { text.prefetch(0) }
  out.push(u8(words.size))
  for word in words {
    out.put_le32(word.entry.word)
    out.put_le32(word.entry.place_count)
  }

  strings.write(edit out, texts)
}

pub fn find(file: PartFile, levels: [Records], key: [u8]) -> Entry? {
  var number = 0
  for depth, level in levels {
    node = level.read(file, number)
    count = Int(node.first() else fail BadIndex.malformed)
    texts = node.slice(1 + 8 * count, node.size) else fail BadIndex.malformed
    position = try last_up_to(texts, count, key)
    if depth == levels.size - 1 and strings.get(texts, position) == key {
      at = 1 + 8 * position
      return Entry { word: node.load_le32(at), place_count: node.load_le32(at + 4) }
    }

    number = Size.of(number * node_size + position) else fail BadIndex.malformed
  }

  none
}

// Returns the position of the last of these sorted texts that isn't after the key.
fn last_up_to(texts: [u8], count: Size, key: [u8]) -> Size? {
  var low = 0, high = count
  while low < high {
    middle = (low + high) / 2
    if key.less(strings.get(texts, middle)) { high = middle } else { low = middle + 1 }
  }

  Size.of(low - 1)
}
