import io
import random
import system { FakeDisk }
import ./bad_index { BadIndex }
import ./blocks { Unpacker }
import ./parts { Part, PartFile }
import ./saving
import ./skips { Sought }
import ./wanted { Span }

with Fs, Disk, FileInfo, FileControl = FakeDisk.new()

fn stored(postings: [Posting]) -> (PartFile, Part) {
  _ = saving.save("file", (edit _) => encode(postings))
  file = io.open("file")
  shelf = parts.root_of(file) else panic("it was just saved")
  (PartFile.new(file), shelf)
}

// Returns the postings from the first key up to the second.
fn between(file: PartFile, shelf: Part, low: Int, high: Int) -> List<Posting> {
  var unpacker = Unpacker.new(), found = List<Posting>()
  for list in list_in(low)..=list_in(high - 1) {
    wanted = blocks.KeyRange { first: key_of(list, 0), end: key_of(list + 1, 0), first_place: 0 }
    span = Span { lowest: low - wanted.first, highest: high - 1 - wanted.first }
    located = skips.locate(file, shelf, Sought { keys: wanted, span })
    file.read_each(shelf, located.ranges, (n, block) => {
      unpacker.load(block, located.first_keys[n], wanted)
      for i in unpacker.first..unpacker.end {
        key = key_of(list, unpacker.places[i])
        if low <= key < high {
          found.push(Posting {
            key,
            penalty: unpacker.penalty(i),
            departure: unpacker.departure(i),
          })
        }
      }
    })
  }

  found
}

fn lists_of(sizes: [Int]) -> List<Posting> {
  var postings = List<Posting>()
  for list, size in sizes {
    for i in 0..size {
      postings.push(Posting { key: key_of(list, 3 * i), penalty: u32(i % 7), departure: u32(list) })
    }
  }

  postings
}

test tier_of {
  0             => 0
  1             => 1
  3             => 2
  4             => 3
  63            => 6
  64            => 7
  4_294_967_295 => 7
}

test "the format, worked by hand" {
  numbers = [u64(9), 0, 1 << 49, 5, 9, 1].flat_map(number => copy number.le_bytes()[..])
  expect encode([Posting { key: 9, penalty: 3 }]) == concat([[u8(1), 0, 0, 3, 0], numbers])
  expect encode([]) == []
}

test "short lists share a block, and a long one has its own" {
  expect first_block_size(lists_of([31, 5, 32])) == 36
  expect first_block_size(lists_of([32, 5])) == 32
  expect first_block_size(lists_of(each([200, 1, 1, 1, 1], [30, 30, 30, 30, 30]))) == 128
}

test "any range of keys reads back" (seed: u32, list_count: u8) {
  var rng = random.new(seed)
  postings = lists_of(List.filled_by(list_count % 12, _ => rng.below(1 << rng.below(10))))
  (file, shelf) = stored(postings)
  expect between(file, shelf, 0, key_of(12, 0)) == postings
  for _ in 0..5 {
    low = key_of(rng.below(12), rng.below(600))
    high = low + rng.below(1 << rng.below(25))
    expect between(file, shelf, low, high) == postings.filter(posting => low <= posting.key < high)
  }
}

test "a search reads only the blocks that it needs, however many groups there are" {
  set_time_limit(120s)
  postings = lists_of(List.filled(each(64, 65, 2100), long_list_size))
  (file, shelf) = stored(postings)

  // A block near the start is damaged, so reading it would fail.
  Fs.files["file"][100] ^= 1
  for list in [63, postings.size / long_list_size - 1] {
    expect between(file, shelf, key_of(list, 0), key_of(list + 1, 0))
      == postings.chunk(list, long_list_size)
  }

  expect between(file, shelf, 0, key_of(12, 0)) fails BadIndex.bad_checksum
}
