// The lemmas and the helpers of the proofs in blocks.stet.
part of blocks

spec fn Packer.has_at(self, postings: [Posting], i: Int) -> Bool {
  require 0 <= i < postings.size <= max_count

  @gaps[i] == postings[i].key - postings[max(i - 1, 0)].key
    and @penalties[i] == postings[i].penalty
    and @departures[i] == postings[i].departure
}

spec fn key_at(bytes: [u8], gap_width: Int, first_key: Int, i: Int) -> Int {
  decreases i + 1
  claim result >= first_key

  if i < 0 { return first_key }
  key_at(bytes, gap_width, first_key, i - 1)
    + number_at(bytes, 8 * header_size + i * gap_width, gap_width)
}

spec fn Unpacker.has_places(self, first_key: Int, wanted: KeyRange) -> Bool {
  @end <= @count and every i in 0..@count {
    key = key_at(@bytes, @gap_width, first_key, i)
    (@first <= i < @end) == wanted.has(key)
      and @places[i] == wanted.first_place + key % (1 << place_width)
  }
}

// A block doesn't depend on the bytes that come after it.
proof fn block_stays(block: [u8], bytes: [u8], postings: [Posting]) {
  require holds(block, postings), block.is_prefix_of(bytes)
  claim holds(bytes, postings) and bytes[0] == postings.size

  fields.fields_stay(block[header_size..], bytes[header_size..], block[1], gaps_of(postings))
  fields.fields_stay(
    block[penalties_start(block)..],
    bytes[penalties_start(block)..],
    block[2],
    penalties_of(postings, block[3]),
  )
  departures.departures_stay(
    block[departures_start(block)..],
    bytes[departures_start(block)..],
    block[4],
    departures_of(postings),
  )
}

proof fn keys_read_back(bytes: [u8], postings: [Posting]) {
  require holds(bytes, postings)
  claim every i in 0..postings.size {
    key_at(bytes, bytes[1], postings[0].key, i) == postings[i].key
  }

  prove every i in 0..postings.size {
    number_at(bytes, 8 * header_size + i * bytes[1], bytes[1])
      == postings[i].key - postings[max(i - 1, 0)].key
  } by {
    low_bits.slice_has_same_number(bytes, header_size, bytes.size, i * bytes[1], bytes[1])
  }
}

proof fn penalties_read_back(block: Unpacker, postings: [Posting]) {
  require block.has(postings)
  claim every i in 0..postings.size { block.penalty_at(i) == postings[i].penalty } by {
    (bytes, width) = (block.bytes, block.penalty_width)
    low_bits.slice_has_same_number(bytes, penalties_start(bytes), bytes.size, i * width, width)
  }
}
