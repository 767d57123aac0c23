// A hash table from spellings to words. A build looks up every reading here, and would mostly wait
// for memory. So a short spelling is kept in its slot, where finding it takes one cache miss, and a
// caller can have that slot fetched well before it asks.
//
// A spelling can't be empty, or end with a space.
import ./blocks { WordId, no_word }

pub const max_short_size = 12

// A short spelling's bytes, padded with spaces. Each is XORed with a space, so the padding is 0.
// It's in three numbers so that vector code can work on many at once.
pub data Code { a: u32 = 0, b: u32 = 0, c: u32 = 0 }

// Takes the 12 bytes that begin with the spelling. A size of 0 gives a code that no spelling has.
pub inline fn Code.of(a: u32, b: u32, c: u32, size: u32) -> Code {
  Code { a: coded(a, size), b: coded(b, max(size, 4) - 4), c: coded(c, max(size, 8) - 8) }
}

inline fn coded(bytes: u32, size: u32) -> u32 {
  (bytes ^ 0x2020_2020) & if size >= 4 { ~u32(0) } else { ~(~u32(0) <<% (8 * (size & 3))) }
}

inline fn code_for(spelling: [u8]) -> Code {
  head = spelling.load_le64_padded()
  tail = if spelling.size > 8 { spelling[8..].load_le64_padded() } else { 0 }
  Code.of(u32.wrap(head), u32(head >> 32), u32.wrap(tail), u32(spelling.size))
}

inline fn mix(hash: u32, more: u32) -> u32 { (hash ^ (hash >> 15) ^ more) *% 0x9e37_79b1 }

pub inline fn Code.hash(self) -> u32 { mix(mix(mix(0, @a), @b), @c) }

pub fn long_hash(spelling: [u8]) -> u32 {
  var hash = u32.wrap(spelling.size)
  for at in 0..spelling.size - 4 by 4 { hash = mix(hash, spelling.load_le32(at)) }
  mix(hash, spelling.load_le32(spelling.size - 4))
}

// For a long spelling, the code has where it is in `long_bytes`, and then its hash.
data Slot { code: Code = Code {}, word: WordId = no_word }

type Table { slots: List<Slot>, used: Size = 0 }

inline fn Table.home(self, hash: u32) -> Int { Int((u64(hash) << 32).mul_high(u64(@slots.size))) }

inline fn Table.after(self, position: Int) -> Int {
  if position + 1 == @slots.size { 0 } else { position + 1 }
}

// Returns the slot that matches, or else an empty one.
inline fn Table.slot_for(self, hash: u32, matches: fn(Slot) -> Bool) -> Slot {
  var position = @home(hash)
  loop {
    slot = @slots[position]
    if matches(slot) or slot.word == no_word { return slot }
    position = @after(position)
  }
}

fn Table.new(count: Size) -> Table { Table { slots: List.filled(size_for(count), Slot {}) } }

// A table is at most three quarters full.
fn size_for(count: Size) -> Size { max(1 << u64(count * 4 / 3).bit_width(), 64) }

// Homes keep their order as a table grows, so the copy is made in one sweep. The common words come
// first, and so they stay in their homes.
inline fn Table.make_room(edit self, more: Size, hash_in: fn(Slot) -> u32) {
  @used += more
  if 4 * @used <= 3 * @slots.size { return }

  smaller = replace(edit @slots, List.filled(size_for(@used), Slot {}))
  for moved in smaller {
    if moved.word != no_word { @place(moved, hash_in(moved)) }
  }
}

inline fn Table.add(edit self, slot: Slot, hash_in: fn(Slot) -> u32) {
  @make_room(1, hash_in)
  @place(slot, hash_in(slot))
}

inline fn Table.add_all(edit self, slots: [Slot], hash_in: fn(Slot) -> u32) {
  @make_room(slots.size, hash_in)
  for i, slot in slots {
    if slots.get(i + 16) is some(later) {
      @slots.prefetch(@home(hash_in(later)))
      @slots.prefetch(@home(hash_in(later)) + 4)
    }

    @place(slot, hash_in(slot))
  }
}

fn Table.used_slots(self) -> List<Slot> {
  var used = List.filled(@used + 1, Slot {}), count = 0
  for slot in @slots {
    used[count] = slot
    count += Int(slot.word != no_word)
  }

  used.truncate(count)
  used
}

inline fn Table.place(edit self, slot: Slot, hash: u32) {
  var position = @home(hash)
  while @slots[position].word != no_word { position = @after(position) }
  @slots[position] = slot
}

pub type Spellings {
  short: Table = Table.new(0),
  long: Table = Table.new(0),
  long_bytes: List<u8> = [],  // Each has its size in front, in 8 bytes.
}

pub fn Spellings.new() -> Spellings { Spellings {} }

pub inline fn Spellings.prefetch_short(self, hash: u32) { @short.slots.prefetch(@short.home(hash)) }

pub inline fn Spellings.prefetch_long(self, hash: u32) { @long.slots.prefetch(@long.home(hash)) }

// Once a long spelling's slot has been fetched, this fetches its bytes.
pub inline fn Spellings.prefetch_long_bytes(self, hash: u32) {
  at = offset_in(@long.slot_for(hash, slot => slot.code.c == hash).code)
  @long_bytes.prefetch(at)
  @long_bytes.prefetch(at + 24)
}

inline fn long_code(at: Size, hash: u32) -> Code {
  Code { a: u32.wrap(at), b: u32(at >> 32), c: hash }
}

inline fn offset_in(code: Code) -> Int { Int(code.a) + (Int(code.b) << 32) }

pub inline fn Spellings.prefetch(self, spelling: [u8]) {
  if spelling.size > max_short_size { return @prefetch_long(long_hash(spelling)) }
  @prefetch_short(code_for(spelling).hash())
}

// These return `no_word` for a spelling that isn't here.
pub inline fn Spellings.find_short(self, code: Code, hash: u32) -> WordId {
  @short.slot_for(
    hash,
    slot => slot.code.a == code.a and slot.code.b == code.b and slot.code.c == code.c,
  ).word
}

pub inline fn Spellings.find(self, spelling: [u8]) -> WordId {
  if spelling.size > max_short_size { return @find_long(spelling) }
  code = code_for(spelling)
  @find_short(code, code.hash())
}

fn Spellings.find_long(self, spelling: [u8]) -> WordId {
  hash = long_hash(spelling)
  @long.slot_for(hash, slot => {
    slot.code.c == hash and slot.word != no_word and @long_spelling(slot.code) == spelling
  }).word
}

inline fn Spellings.long_spelling(self, code: Code) -> [u8] {
  at = offset_in(code)
  @long_bytes[at + 8..][..Int(@long_bytes.load_le64(at))]
}

// The spelling has to be new.
pub inline fn Spellings.add(edit self, spelling: [u8], word: WordId) {
  require word != no_word, spelling.size > 0

  if spelling.size <= max_short_size {
    return @short.add(Slot { code: code_for(spelling), word }, added => added.code.hash())
  }

  @long.add(
    Slot { code: long_code(@long_bytes.size, long_hash(spelling)), word },
    added => added.code.c,
  )
  @long_bytes.put_le64(u64(spelling.size))
  @long_bytes.extend(spelling)
}

// Moves the other's spellings here. They have to be new. It's left with room for as many again.
pub fn Spellings.take_from(edit self, edit other: Spellings) {
  @short.add_all(other.short.used_slots(), added => added.code.hash())
  long = other.long.used_slots().map(slot => {
    Slot { ..slot, code: long_code(@long_bytes.size + offset_in(slot.code), slot.code.c) }
  })

  @long.add_all(long, added => added.code.c)
  @long_bytes.extend(other.long_bytes)
  other = Spellings { short: Table.new(other.short.used), long: Table.new(other.long.used) }
}
