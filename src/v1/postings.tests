import io
import system { FakeDisk }
import ./checked_file

with Fs, Disk, FileInfo, FileControl = FakeDisk.new()

const largest = 4_294_967_295

fn file_of(postings: [Posting]) -> CheckedFile {
  checked_file.save("file", encode(postings))
  CheckedFile.open(io.open("file"))
}

fn tiers_of(edit file: CheckedFile) -> List<Tier> {
  read_tiers(edit file, Extent { at: 0, size: file.size })
}

// Checks that reading every tier gives back the postings, and that seeking finds just those.
fn check_round_trip(postings: [Posting], sought: [Int]) {
  var file = file_of(postings), all = List<Posting>(), found = List<Posting>()
  for tier in tiers_of(edit file) {
    start = all.size
    tier.each(edit file, (place, penalty) => all.push(Posting { place, penalty: u32(penalty) }))
    expect tier.count == all.size - start
    expect all[start..].map(posting => posting.penalty).min() == tier.lowest

    var cursor = tier.open(edit file)
    for place in sought {
      penalty = cursor.seek(edit file, place) else continue
      found.push(Posting { place: u32(place), penalty: u32(penalty) })
    }
  }

  wanted = Set.of(sought)
  expect all.sorted_by(posting => posting.place) == postings
  expect found.sorted_by(posting => posting.place)
    == postings.filter(posting => wanted.has(posting.place))
}

test "the format, worked by hand" {
  postings = [(1, 3), (2, 0), (5, 2)].map(((place, penalty)) => {
    Posting { place: u32(place), penalty: u32(penalty) }
  })

  directory: List<u8> = [2, 1, 0, 0, 2, 1, 2, 2, 1, 2, 2]
  expect encode(postings) == directory + [3, 2, 0b10] + [6, 2, 0b11_01, 0b0_1]
  expect encode([]) == [0]
}

test "any postings read back" (penalties: Map<Place, Penalty>, others: Set<Place>) {
  places = penalties.keys().sorted()
  postings = places.map(place => Posting { place, penalty: penalties[place] })
  check_round_trip(postings, Set.of(places).union(others).keys().sorted().map(place => Int(place)))
}

// Generated lists seldom fill a block.
test "lists that end near a block's edge, sought densely and sparsely" {
  count = each(127, 128, 129, 256, 700)
  stride = each(1, 3, 256, 257, 601)
  postings = List.filled_by(count, i => Posting { place: u32(2 * i), penalty: u32(8 + i % 7) })
  check_round_trip(postings, List.filled_by(2 * count / stride + 3, i => i * stride))
}

test "the widest gaps and penalties, in a full block and in every tier" {
  var postings = List.filled_by(33, i => Posting { place: u32(i), penalty: u32((1 << i) / 2) })
  for i in reverse 0..130 {
    postings.push(Posting { place: u32(largest - i), penalty: u32(largest - i) })
  }

  check_round_trip(postings, [0, 32, 33, largest - 1, largest, largest + 1])
}

test "a seek reads only the block that it needs" {
  postings = List.filled_by(20_000, i => Posting { place: u32(i * 200), penalty: 0 })
  var file = file_of(postings)

  // Blocks in the middle of the file are damaged, so reading one of them would fail.
  Fs.files["file"][10_000] ^= 1
  tier = tiers_of(edit file)[0]
  var cursor = tier.open(edit file)
  expect cursor.seek(edit file, 200) == 0 and cursor.seek(edit file, 19_999 * 200) == 0
  expect tier.each(edit file, (_, _) => {}) fails BadIndex.bad_checksum
}
