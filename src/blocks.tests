import random
import ./model { pick }

fn packed(postings: [Posting]) -> List<u8> {
  var out = List<u8>()
  var packer = Packer.new()
  packer.write(edit out, postings)
  out
}

// Unpacks the postings of some lists, both one at a time and all together.
fn check_unpacking(
  postings: [Posting],
  first_list: Size,
  end_list: Size,
  first_place: SegmentStart,
) {
  var unpacker = Unpacker.new(), penalties = List<Penalty>(), departures = List<WordId>()
  wanted = KeyRange { first: first_list << place_width, end: end_list << place_width, first_place }
  unpacker.load(packed(postings), postings[0].key, wanted)
  unpacker.add_penalties(edit penalties)
  unpacker.add_departures(edit departures)

  expected = postings.filter(posting => wanted.first <= posting.key < wanted.end)
  expect unpacker.end - unpacker.first == expected.size
  expect penalties == expected.map(posting => posting.penalty)
  expect departures == expected.map(posting => posting.departure)
  for n, posting in expected {
    i = unpacker.first + n
    expect unpacker.places[i] == first_place + posting.key % (1 << 22)
    expect unpacker.penalty(i) == posting.penalty and unpacker.departure(i) == posting.departure
  }
}

test "the format, worked by hand" {
  postings = [Posting { key: 7, penalty: 5 }, Posting { key: 10, penalty: 4, departure: 0x102 }]
  expect packed(postings) == [2, 8, 4, 4, 1, 0, 3, 0x01, 0b10_00, 2, 1]
  expect packed(postings[..1]) == [1, 0, 0, 5, 0]
}

// Draws a number of up to this many bits, with each width equally likely.
fn draw(edit rng: random.Rng, max_width: Int) -> Int { rng.below(1 << rng.below(max_width + 1)) }

test "the wanted postings read back" (seed: u32) {
  var rng = random.new(seed), key = draw(edit rng, 24)
  (gap_width, penalty_width, departure_width) =
    (rng.below(1 + rng.below(42)), rng.below(33), rng.below(33))
  lowest = draw(edit rng, 9)
  postings = List.filled_by(if rng.chance(0.5) { max_count } else { rng.between(1, 127) }, _ => {
    key += 1 + draw(edit rng, gap_width)
    penalty = u32(max(lowest, draw(edit rng, penalty_width)))
    Posting { key, penalty, departure: u32(draw(edit rng, departure_width)) }
  })

  list = pick(edit rng, postings).key >> place_width
  check_unpacking(postings, 0, 1 << 27, 0)
  check_unpacking(postings, list, list + 1, (1 << 32) - (1 << 22))
  check_unpacking(postings, list + 1, list + 9, 5)
}

test "a full block of narrow gaps reads back, whether or not it runs into another list" {
  gap = each(1, 255, 256, 30_000)
  first = (1 << place_width) - 127 * gap - each(1, 0)
  postings = List.filled_by(max_count, i => Posting { key: first + i * gap, penalty: u32(i % 16) })
  check_unpacking(postings, each(0, 1), each(1, 2), (1 << 32) - (1 << 22))
}

test "a full block of the widest fields reads back" {
  postings = List.filled_by(max_count, i => Posting {
    key: if i == 0 { 0 } else { (1 << key_width) - max_count + i },
    penalty: if i == 0 { 0 } else { u32.max_value() },
    departure: u32.max_value(),
  })

  check_unpacking(postings, 0, 1 << 27, 0)
}

test "no bytes can crash the unpacker" (count: Count, gap_width: GapWidth, rest: List<u8>) {
  var unpacker = Unpacker.new(), out = List<u32>()
  block =
    concat([[u8(count), u8(gap_width), each(0, 4, 32), 255, each(0, 1, 2)], rest, [u8(255); 1000]])
  {
    unpacker.load(block, (1 << key_width) - 1, KeyRange { first: 0, end: 1 << 60, first_place: 0 })
    unpacker.add_departures(edit out)
    for i in 0..count { _ = unpacker.departure(i) }
    unpacker.add_penalties(edit out)
  } catch BadIndex(bad) {
    expect bad is :malformed and (block[2] == 32 or block.size > max_bytes)
  }
}
