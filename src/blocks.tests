import random

fn packed(postings: [Posting]) -> List<u8> {
  var out = List<u8>()
  write(edit out, postings)
  out
}

fn unpacked(block: [u8], first_key: Size, is_wanted: fn(Int) -> Bool) -> List<Posting> {
  var unpacker = Unpacker.new(), found = List<Posting>()
  unpacker.each(block, first_key, is_wanted, (key, penalty, departure) => {
    found.push(Posting { key, penalty: u32(penalty), departure })
  })

  found
}

test "the format, worked by hand" {
  postings = [Posting { key: 7, penalty: 5 }, Posting { key: 10, penalty: 4, departure: 0x102 }]
  expect packed(postings) == [2, 2, 1, 4, 1, 0b11_00, 0b0_1, 0b10_00, 2, 1]
  expect packed(postings[..1]) == [1, 0, 0, 5, 0]
}

// Draws a number of up to this many bits, with each width equally likely.
fn draw(edit rng: random.Rng, max_width: Int) -> Int { rng.below(1 << rng.below(max_width + 1)) }

test "the wanted postings read back" (seed: u32) {
  var rng = random.new(seed), key = 0
  (gap_width, penalty_width, departure_width) = (rng.below(49), rng.below(33), rng.below(33))
  lowest = draw(edit rng, 9)
  postings = List.filled_by(if rng.chance(0.5) { max_count } else { rng.between(1, 127) }, _ => {
    key += 1 + draw(edit rng, gap_width)
    penalty = u32(max(lowest, draw(edit rng, penalty_width)))
    Posting { key, penalty, departure: u32(draw(edit rng, departure_width)) }
  })

  for step in [1, 2, 50] {
    expect unpacked(packed(postings), postings[0].key, found => found % step == 0)
      == postings.filter(posting => posting.key % step == 0)
  }
}

test "a full block of the widest fields reads back" {
  postings = List.filled_by(max_count, i => Posting {
    key: if i == 0 { 0 } else { (1 << 56) - max_count + i },
    penalty: if i == 0 { 0 } else { u32.max_value() },
    departure: u32.max_value(),
  })

  expect unpacked(packed(postings), 0, _ => true) == postings
}

test "no bytes can crash the unpacker" (count: u8, gap_width: Width, rest: List<u8>) {
  var unpacker = Unpacker.new()
  block = concat([[count, u8(gap_width), each(0, 32), 255, each(0, 1, 2)], rest, [u8(255); 1000]])
  unpacker.each(block, 1 << 56, _ => true, (_, _, _) => {}) catch BadIndex(bad) {
    expect bad is :malformed and (count > max_count or block.size > max_bytes)
  }
}
