// The sorted vocabulary, which is in front of the lists: a search finds a word's number here, and
// that leads to its places.
//
// It's a tree, with a set of records for each level. A record is a node of up to 64 keys in order.
// It has their count in 1 byte, a word's number and its count of places for each, in 4 bytes each,
// and then the keys (strings.stet). The lowest level has every word, and each level above has the
// first word of each node below it. The top level has one node.
import cores
import file_changes { Writer }
import parallel
import ./bad_index { BadIndex }
import ./blocks { WordId }
import ./lexicon { Keys }
import ./parts { PartFile }
import ./patterns { Matcher, Pattern }
import ./records { Records }
import ./strings

const node_size = 64

pub data Entry { word: WordId, place_count: u32 }

// Most keys can be put in order by their first few bytes alone.
pub data Sortable { prefix: u64, entry: Entry }

// The words are first divided by their first two bytes. Then each part is sorted in a core's cache.
pub inline fn sort(keys: Keys, place_count: fn(WordId) -> u32) -> List<Sortable> {
  part_count = if keys.count() < 1 << 12 { 1 } else { 1 << 16 }
  var next = List.filled(part_count, 0), total = 0
  for word in 1..keys.count() { next[part_of(prefix_of(keys, word), part_count)] += 1 }
  for edit count in next { total += replace(edit count, total) }

  bounds = next + [total]
  var sorted = List.filled(total, Sortable { prefix: 0, entry: Entry { word: 0, place_count: 0 } })
  for number in 1..keys.count() {
    (word, prefix) = (WordId(number), prefix_of(keys, number))
    edit at = next[part_of(prefix, part_count)]
    sorted[at] = Sortable { prefix, entry: Entry { word, place_count: place_count(word) } }
    at += 1
  }

  parallel.parts(edit sorted, bounds, (_, edit part) => sort_part(edit part, keys))
  sorted
}

inline fn prefix_of(keys: Keys, word: Size) -> u64 {
  keys.get(word).load_le64_padded().swap_bytes()
}

inline fn part_of(prefix: u64, part_count: Size) -> Int { Int(prefix >> 48) & (part_count - 1) }

fn sort_part(edit part: [Sortable], keys: Keys) {
  part.sort_by_int(word => Int(word.prefix >> 8))
  var start = 0
  for end in 1..=part.size {
    if end < part.size and part[end].prefix >> 8 == part[start].prefix >> 8 { continue }
    if end - start > 1 { part[start..end].sort_by(word => keys.get(word.entry.word)) }
    start = end
  }
}

// Returns the levels, from the top down.
pub fn write(edit out: Writer, keys: Keys, take words: List<Sortable>) -> List<Records> {
  var levels = List<Records>(), level = words
  while not level.is_empty() {
    node_count = level.size.ceil_div(node_size)
    levels.push(records.write(edit out, node_count, (node, edit record) => {
      write_node(edit record, keys, level.chunk_up_to(node, node_size))
    }))

    if node_count == 1 { break }
    level = List.filled_by(node_count, node => level[node * node_size])
  }

  levels.reversed()
}

fn write_node(edit out: List<u8>, keys: Keys, words: [Sortable]) {
  texts = words.map(word => keys.get(word.entry.word))
  for text in texts { text.prefetch(0) }
  out.push(u8(words.size))
  for word in words {
    out.put_le32(word.entry.word)
    out.put_le32(word.entry.place_count)
  }

  strings.write(edit out, texts)
}

data Node { record: [u8], count: Size, texts: [u8] }

inline fn Node.of(record: [u8]) -> Node {
  count = Int(record.first() else fail BadIndex.malformed)
  texts = record.slice(1 + 8 * count, record.size) else fail BadIndex.malformed
  Node { record, count, texts }
}

inline fn Node.entry(self, position: Size) -> Entry {
  at = 1 + 8 * position
  Entry { word: @record.load_le32(at), place_count: @record.load_le32(at + 4) }
}

pub fn find(file: PartFile, levels: [Records], key: [u8]) -> Entry? {
  var number = 0
  for depth, level in levels {
    record = level.read(file, number)
    node = Node.of(record)
    position = try last_up_to(node.texts, node.count, key)
    if depth == levels.size - 1 and strings.get(node.texts, position) == key {
      return node.entry(position)
    }

    number = Size.of(number * node_size + position) else fail BadIndex.malformed
  }

  none
}

// Returns the position of the last of these sorted texts that isn't after the key.
fn last_up_to(texts: [u8], count: Size, key: [u8]) -> Size? {
  var low = 0, high = count
  while low < high {
    middle = (low + high) / 2
    if key.less(strings.get(texts, middle)) { high = middle } else { low = middle + 1 }
  }

  Size.of(low - 1)
}

// Returns the words that each pattern fits, in code-point order. It reads every word, with a
// stretch of them on each core.
pub fn fitting(file: PartFile, levels: [Records], patterns: [Pattern]) -> List<List<Entry>> {
  lowest = levels.last() else return List.filled(patterns.size, List<Entry>())
  groups: List<Size> = List.filled_by(lowest.group_count(), group => group)
  stretches = groups.chunks(max(groups.size.ceil_div(cores.count()), 1)).list()
  found = cores.map(stretches, stretch => fitting_in(file, lowest, stretch, patterns))
  List.filled_by(patterns.size, k => found.flat_map(in_stretch => in_stretch[k]))
}

fn fitting_in(
  file: PartFile,
  lowest: Records,
  groups: [Size],
  patterns: [Pattern],
) -> List<List<Entry>> {
  var matchers = patterns.map(pattern => Matcher.new(pattern))
  var found = List.filled(patterns.size, List<Entry>())
  for group in groups {
    lowest.read_group(file, group, record => {
      node = Node.of(record)
      keys = List.filled_by(node.count, position => {
        strings.get(node.texts, position).utf8() else fail BadIndex.malformed
      })

      prefix = shared_prefix(keys)
      for k, edit matcher in matchers {
        if not matcher.may_fit(prefix) { continue }
        for position, key in keys {
          if matcher.fits(key) { found[k].push(node.entry(position)) }
        }
      }
    })
  }

  found
}

// The keys are sorted, so what the first and the last begin with, they all do.
fn shared_prefix(keys: [Str]) -> Str {
  [first, .., last] = keys else return ""
  var size = 0
  while size < first.size and first[size] == last.get(size) { size += 1 }
  first.first_bytes(size)
}
