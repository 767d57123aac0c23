// A hash table from spellings to words. A build looks up every reading here, and would mostly wait
// for memory. So a short spelling is kept in its slot, where finding it takes one cache miss, and a
// caller can have that slot fetched well before it asks.
//
// A spelling can't be empty, or end with a space.
import ./blocks { WordId, no_word }

pub const max_short_size = 12

// A short spelling's bytes, padded with spaces. Each is XORed with a space, so the padding is 0.
pub data Code { head: u64 = 0, tail: u32 = 0 }

const spaces: u64 = 0x2020_2020_2020_2020

const code_masks: List<Code> = List.filled_by(max_short_size + 1, size => Code {
  head: if size >= 8 { ~u64(0) } else { (u64(1) << (8 * size)) - 1 },
  tail: u32((1 << (8 * max(size - 8, 0))) - 1),
})

// Takes the 12 bytes that begin with the spelling.
pub inline fn Code.of(head: u64, tail: u32, size: Size) -> Code {
  mask = code_masks[size]
  Code { head: (head ^ spaces) & mask.head, tail: (tail ^ u32.wrap(spaces)) & mask.tail }
}

inline fn code_for(spelling: [u8]) -> Code {
  tail = if spelling.size > 8 { u32(spelling[8..].load_le64_padded()) } else { 0 }
  Code.of(spelling.load_le64_padded(), tail, spelling.size)
}

const golden_ratio: u64 = 0x9e37_79b9_7f4a_7c15

inline fn mix(a: u64, b: u64) -> u64 { ((a *% golden_ratio).rotate_left(32) ^ b) *% golden_ratio }

pub inline fn Code.hash(self) -> u64 { mix(@head, @tail) }

fn long_hash(spelling: [u8]) -> u32 {
  var hash = u64(spelling.size)
  for at in 0..spelling.size - 8 by 8 { hash = mix(hash, spelling.load_le64(at)) }
  u32(mix(hash, spelling.load_le64(spelling.size - 8)) >> 32)
}

// For a long spelling, `tail` is its hash, and `head` is where it is in `long_bytes`.
data Slot { head: u64 = 0, tail: u32 = 0, word: WordId = no_word }

type Table { slots: List<Slot> = List.filled(1024, Slot {}), used: Size = 0 }

inline fn Table.home(self, hash: u64) -> Int { Int(hash.mul_high(u64(@slots.size))) }

// Returns the slot that matches, or else the empty one where it belongs.
inline fn Table.position(self, hash: u64, matches: fn(Slot) -> Bool) -> Int {
  var position = @home(hash)
  while not matches(@slots[position]) and @slots[position].word != no_word {
    position = if position + 1 == @slots.size { 0 } else { position + 1 }
  }

  position
}

// Homes keep their order as a table grows, so the copy is made in one sweep. The common words come
// first, and so they stay in their homes.
inline fn Table.add(edit self, slot: Slot, hash_of: fn(Slot) -> u64) {
  @place(slot, hash_of(slot))
  @used += 1
  if 4 * @used <= 3 * @slots.size { return }

  smaller = replace(edit @slots, List.filled(2 * @slots.size, Slot {}))
  for moved in smaller {
    if moved.word != no_word { @place(moved, hash_of(moved)) }
  }
}

inline fn Table.place(edit self, slot: Slot, hash: u64) {
  position = @position(hash, _ => false)
  @slots[position] = slot
}

pub type Spellings {
  short: Table = Table {},
  long: Table = Table {},
  long_bytes: List<u8> = [],  // Each has its size in front, in 8 bytes.
}

pub fn Spellings.new() -> Spellings { Spellings {} }

pub inline fn Spellings.prefetch_short(self, hash: u64) { @short.slots.prefetch(@short.home(hash)) }

pub inline fn Spellings.prefetch(self, spelling: [u8]) {
  if spelling.size <= max_short_size { return @prefetch_short(code_for(spelling).hash()) }
  @long.slots.prefetch(@long.home(u64(long_hash(spelling)) << 32))
}

// These return `no_word` for a spelling that isn't here.
pub inline fn Spellings.find_short(self, code: Code, hash: u64) -> WordId {
  position = @short.position(hash, slot => (slot.head == code.head) & (slot.tail == code.tail))
  @short.slots[position].word
}

pub inline fn Spellings.find(self, spelling: [u8]) -> WordId {
  if spelling.size > max_short_size { return @find_long(spelling) }
  code = code_for(spelling)
  @find_short(code, code.hash())
}

fn Spellings.find_long(self, spelling: [u8]) -> WordId {
  hash = long_hash(spelling)
  position = @long.position(u64(hash) << 32, slot => {
    slot.tail == hash and slot.word != no_word and @long_spelling(Size(slot.head)) == spelling
  })

  @long.slots[position].word
}

inline fn Spellings.long_spelling(self, at: Size) -> [u8] {
  @long_bytes[at + 8..][..Int(@long_bytes.load_le64(at))]
}

// The spelling has to be new.
pub fn Spellings.add(edit self, spelling: [u8], word: WordId) {
  require word != no_word, spelling.size > 0

  if spelling.size <= max_short_size {
    code = code_for(spelling)
    slot = Slot { head: code.head, tail: code.tail, word }
    return @short.add(slot, added => mix(added.head, added.tail))
  }

  slot = Slot { head: u64(@long_bytes.size), tail: long_hash(spelling), word }
  @long.add(slot, added => u64(added.tail) << 32)
  @long_bytes.put_le64(u64(spelling.size))
  @long_bytes.extend(spelling)
}
