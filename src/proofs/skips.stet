// The lemmas and the helpers of the proofs in skips.stet.
part of skips

spec fn is_group(skips: [u8], shelf: Shelf, group: Int) -> Bool {
  first = group * skips_per_group
  start = shelf.skips_at() + skip_size * first
  end = shelf.skips_at() + skip_size * (min(first + skips_per_group, shelf.block_count()) + 1)
  shelf.is_laid_out()
    and shelf.is_sorted()
    and 0 <= first < shelf.block_count()
    and 0 <= start <= end <= shelf.bytes.size
    and skips == shelf.bytes[start..end]
}

proof fn skip_is_read(skips: [u8], shelf: Shelf, group: Int, i: Int) {
  require is_group(skips, shelf, group), 0 <= i < skips.size / skip_size

  spec b = skips_per_group * group + i
  claim number_at(skips, skip_size * i) == shelf.first_key(b)
  claim number_at(skips, skip_size * i + 8) == shelf.start_of(b)
}

// A block's keys are from the first key of any block up to it, and below that of any later one.
pub proof fn keys_are_between(shelf: Shelf, earlier: Int, b: Int, later: Int) {
  require shelf.is_cut_into_blocks(),
    shelf.is_sorted(),
    0 <= earlier <= b < later,
    b < shelf.block_count()
  claim every posting in shelf.block(b) {
    shelf.first_key(earlier) <= posting.key < shelf.first_key(later)
  }
}
