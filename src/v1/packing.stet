// Packs numbers side by side in a fixed number of bits each, lowest bit first, and pads them with
// zeros to a whole byte. Only the first format uses this. Today's has src/fields.stet.

// A number may begin at any bit of a byte, so this is the most that one 64-bit load always covers.
const max_width = 56

pub type Width = Int where 0 <= it <= max_width
pub type Packable = Int where 0 <= it < 1 << max_width

pub fn width_for(largest: Packable) -> Width { u64(largest).bit_width() }

pub fn packed_size(count: Size, width: Width) -> Int { (count * width + 7) / 8 }

// Appends `value(0)` to `value(count - 1)`, each of which has to fit in the width.
pub inline fn pack(edit out: List<u8>, count: Size, width: Width, value: fn(Int) -> Packable) {
  var at = out.size, pending = u64(0), pending_bits = 0
  end = at + packed_size(count, width)

  // The spare bytes let each number be written with one store and no branch.
  out.grow_to(end + 8, 0)
  for i in 0..count {
    number = u64(value(i))
    if number >> width != 0 { panic("a number is wider than its field") }
    pending |= number << pending_bits
    pending_bits += width
    out.store_le64(at, pending)
    at += pending_bits / 8
    pending >>= pending_bits / 8 * 8
    pending_bits %= 8
  }

  out.truncate(end)
}

// Returns the number that begins at this bit.
pub inline fn unpack(packed: [u8], first_bit: Size, width: Width) -> Packable {
  require first_bit / 8 <= packed.size

  word = packed[first_bit / 8..].load_le64_padded()
  Int((word >> (first_bit % 8)) & ((u64(1) << width) - 1))
}
