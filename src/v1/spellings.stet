// A hash table from spellings to numbers. A build looks up every reading here, and mostly waits for
// memory. So a short spelling is kept in its slot, where finding it takes one cache miss, and not
// the three that a Map takes.

const max_short_size = 11

// A short spelling's bytes, with one more than its size in the top byte of `tail`. So `tail` is 0
// only in an empty slot.
data Slot { head: u64 = 0, tail: u32 = 0, number: u32 = 0 }

pub type Spellings {
  slots: List<Slot> = List.filled(16, Slot {}),  // A power of two, and at most half full.
  used: Size = 0,
  long: Map<List<u8>, u32> = Map(),
}

pub fn Spellings.new() -> Spellings { Spellings {} }

pub inline fn Spellings.get(self, spelling: [u8]) -> u32? {
  if spelling.size > max_short_size { return @long.get(spelling) }

  slot = @slots[position_of(@slots, slot_for(spelling, 0))]
  if slot.tail == 0 { none } else { slot.number }
}

pub fn Spellings.put(edit self, spelling: [u8], number: u32) {
  if spelling.size > max_short_size {
    @long[spelling] = number
    return
  }

  slot = slot_for(spelling, number)
  position = position_of(@slots, slot)
  if @slots[position].tail == 0 { @used += 1 }
  @slots[position] = slot
  if @used > @slots.size / 2 { @grow() }
}

fn Spellings.grow(edit self) {
  var larger = List.filled(2 * @slots.size, Slot {})
  for slot in @slots {
    if slot.tail == 0 { continue }
    position = position_of(larger, slot)
    larger[position] = slot
  }

  @slots = larger
}

inline fn slot_for(spelling: [u8], number: u32) -> Slot {
  rest = if spelling.size > 8 { u32(spelling[8..].load_le64_padded()) } else { 0 }
  Slot { head: spelling.load_le64_padded(), tail: rest | (u32(spelling.size + 1) << 24), number }
}

// Returns the slot that has this spelling, or else the empty one where it belongs.
inline fn position_of(slots: [Slot], wanted: Slot) -> Int {
  golden_ratio: u64 = 0x9e37_79b9_7f4a_7c15
  hash = ((wanted.head *% golden_ratio).rotate_left(32) ^ u64(wanted.tail)) *% golden_ratio
  var position = Int(hash.mul_high(u64(slots.size)))
  loop {
    slot = slots[position]
    if slot.tail == 0 or (slot.head == wanted.head and slot.tail == wanted.tail) { return position }
    position = (position + 1) & (slots.size - 1)
  }
}
