// A list of offsets that never fall, in 4 bytes each.
pub type Offsets {
  low_bits: List<u32> = [],
  carries: List<Size> = [],  // For each multiple of 2^32, the first position that has reached it.
}

pub fn Offsets.new() -> Offsets { Offsets {} }

pub fn Offsets.count(self) -> Size { @low_bits.size }

pub inline fn Offsets.push(edit self, offset: Size) {
  while @carries.size < offset >> 32 { @carries.push(@low_bits.size) }
  @low_bits.push(u32.wrap(offset))
}

pub inline fn Offsets.get(self, position: Size) -> Size {
  low = @low_bits[position]
  if @carries.is_empty() { low } else { (@carries.count(first => first <= position) << 32) + low }
}
