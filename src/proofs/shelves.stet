// The lemmas and the helpers of the proofs in shelves.stet.
part of shelves

spec fn has_skip(bytes: [u8], at: Int, first_key: Int, start: Int) -> Bool {
  number_at(bytes, at) == first_key and number_at(bytes, at + 8) == start
}

spec fn has_tables(blocks_only: [u8], bytes: [u8], skips: [Skip]) -> Bool {
  end = blocks_only.size
  top_at = end + skip_size * (skips.size + 1)
  group_count = skips.size.ceil_div(skips_per_group)
  blocks_only.is_prefix_of(bytes)
    and bytes.size == top_at + 8 * group_count + 8
    and (every b in 0..skips.size {
      has_skip(bytes, end + skip_size * b, skips[b].first_key, skips[b].start)
    })
    and has_skip(bytes, end + skip_size * skips.size, end_key, end)
    and (every group in 0..group_count {
      number_at(bytes, top_at + 8 * group) == skips[group * skips_per_group].first_key
    })
    and number_at(bytes, bytes.size - 8) == skips.size
}

spec fn has_blocks(bytes: [u8], skips: [Skip], postings: [Posting], bounds: [Int]) -> Bool {
  shelf = Shelf { bytes, postings, bounds }
  shelf.is_cut_into_blocks() and bounds.size == skips.size + 1 and every b, skip in skips {
    skip.first_key == shelf.first_key(b)
      and has_block(bytes, skip.start, end_of(bytes, skips, b), shelf.block(b))
  }
}

spec fn end_of(bytes: [u8], skips: [Skip], b: Int) -> Int {
  skips.get(b + 1)?.start else bytes.size
}

proof fn tables_finish_shelf(
  blocks_only: [u8],
  bytes: [u8],
  skips: [Skip],
  postings: [Posting],
  bounds: [Int],
) {
  require postings.size > 0,
    has_blocks(blocks_only, skips, postings, bounds),
    has_tables(blocks_only, bytes, skips)
  claim Shelf { bytes, postings, bounds }.is_laid_out()
}
