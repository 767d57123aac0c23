// One word's places, packed into skippable lists.
//
// The places are split into tiers by penalty: 0, 1, 2 to 3, 4 to 7 and so on. A search never opens
// a tier that it can't afford. Each tier is cut into blocks of 128 places, with a skip table in
// front, so a search only reads the blocks in which it's looking for a place. A word's bytes are:
//
//   1 byte          how many tiers have any places
//   for each tier   how many places it has, its lowest penalty, the width of its penalties, the
//                   size of its skip table, and the size of its blocks
//   for each tier   its skip table, and then its blocks
//
// For each block, a skip table has how far its last place is past the previous block's, and the
// width of its gaps. All those numbers are LEB128. A block has the packed gaps, each of which
// counts the places passed over since the one before, and then the packed penalties, less the
// tier's lowest.
import leb128
import ./archive { Penalty, Place, Posting }
import /src/bad_index { BadIndex }
import ./checked_file { CheckedFile }
import ./packing
import ./tables { Extent }

const block_size = 128
const max_tiers = 33
const max_directory_size = 1 + max_tiers * 5 * leb128.max_size

// Gaps and penalties both fit in a u32.
type Width = Int where 0 <= it <= 32
const max_block_bytes = 2 * block_size * 4

fn tier_of(penalty: Penalty) -> Int { u64(penalty).bit_width() }

// The postings have to be in order of place, with at most one for each.
pub fn encode(postings: [Posting]) -> List<u8> {
  var tiers = List.filled(max_tiers, List<Posting>())
  for posting in postings { tiers[tier_of(posting.penalty)].push(posting) }
  tiers.retain(tier => not tier.is_empty())

  var directory: List<u8> = [u8(tiers.size)], lists = List<u8>()
  for tier in tiers { encode_tier(tier, edit directory, edit lists) }
  directory + lists
}

fn encode_tier(postings: [Posting], edit directory: List<u8>, edit lists: List<u8>) {
  var lowest = postings[0].penalty, highest = lowest
  for posting in postings {
    lowest = min(lowest, posting.penalty)
    highest = max(highest, posting.penalty)
  }

  penalty_width = packing.width_for(highest - lowest)
  var skips = List<u8>(), blocks = List<u8>(), previous = -1
  for block in postings.chunks(block_size) {
    previous_last = previous
    var gaps = [0; block_size], widest = 0
    for i, posting in block {
      gaps[i] = posting.place - previous - 1
      widest = max(widest, gaps[i])
      previous = posting.place
    }

    gap_width = packing.width_for(widest)
    put_numbers(edit skips, [previous - previous_last, gap_width])
    packing.pack(edit blocks, block.size, gap_width, i => gaps[i])
    packing.pack(edit blocks, block.size, penalty_width, i => block[i].penalty - lowest)
  }

  put_numbers(edit directory, [postings.size, lowest, penalty_width, skips.size, blocks.size])
  lists.extend(skips)
  lists.extend(blocks)
}

fn put_numbers(edit out: List<u8>, numbers: [Int]) {
  for number in numbers { leb128.put(edit out, u64(number)) }
}

fn read_number(bytes: [u8], edit at: Int) -> Size {
  number = leb128.read(bytes, edit at) else fail BadIndex.malformed
  Size.of(number) else fail BadIndex.malformed
}

pub type Tier {
  pub readonly count: Size,
  pub readonly lowest: Penalty,
  penalty_width: Width,
  at: Int,
  skips_size: Size,
}

// Returns a word's tiers, with the lowest penalties first.
pub fn read_tiers(edit file: CheckedFile, word: Extent) -> List<Tier> {
  directory = file.bytes(word.at, min(word.size, max_directory_size))
  tier_count = directory.first() else fail BadIndex.malformed
  if tier_count > max_tiers { fail BadIndex.malformed }

  var tiers = List<Tier>(), at = 1, lists_size = 0
  for _ in 0..tier_count {
    count = read_number(directory, edit at)
    lowest = Penalty.of(read_number(directory, edit at)) else fail BadIndex.malformed
    penalty_width = Width.of(read_number(directory, edit at)) else fail BadIndex.malformed
    skips_size = read_number(directory, edit at)
    tiers.push(Tier { count, lowest, penalty_width, at: lists_size, skips_size })
    lists_size += skips_size + read_number(directory, edit at)
  }

  if at + lists_size != word.size { fail BadIndex.malformed }
  for edit tier in tiers { tier.at += word.at + at }
  tiers
}

// What the skip table says about a block.
data Block { at: Int, count: u8, gap_width: Width, previous_last: Int, last: Place }

fn Tier.read_skips(self, edit file: CheckedFile) -> List<Block> {
  skips = file.bytes(@at, @skips_size)
  var blocks = List<Block>(), at = 0, block_at = @at + @skips_size, previous_last = -1
  for first in 0..@count by block_size {
    last = Place.of(previous_last + read_number(skips, edit at)) else fail BadIndex.malformed
    gap_width = Width.of(read_number(skips, edit at)) else fail BadIndex.malformed
    count = u8(min(block_size, @count - first))
    blocks.push(Block { at: block_at, count, gap_width, previous_last, last })
    block_at += packing.packed_size(count, gap_width) + packing.packed_size(count, @penalty_width)
    previous_last = last
  }

  blocks
}

// Moves forward through one tier, with one block in hand.
pub type Cursor {
  tier: Tier,
  blocks: List<Block>,
  next_block: Size = 0,
  last: Int = -1,  // The last place of the block in hand.
  position: Size = 0,
  places: [Place; block_size] = [0; block_size],

  // A penalty is only unpacked when its place is wanted.
  bytes: [u8; max_block_bytes] = [0; max_block_bytes],
  penalties_at: Size = 0,
}

pub fn Tier.open(self, edit file: CheckedFile) -> Cursor {
  Cursor { tier: self, blocks: @read_skips(edit file) }
}

// Visits all of the tier's postings, in order of place.
pub inline fn Tier.each(self, edit file: CheckedFile, visit: fn(Place, Size)) {
  var cursor = @open(edit file)
  for number in 0..cursor.blocks.size {
    cursor.load(edit file, number)
    for i in 0..Int(cursor.blocks[number].count) { visit(cursor.places[i], cursor.penalty(i)) }
  }
}

// Returns the word's penalty at this place, if the place is in the tier. No call may ask for an
// earlier place than the call before.
pub inline fn Cursor.seek(edit self, edit file: CheckedFile, place: Int) -> Size? {
  if place > @last and not @skip_to(edit file, place) { return none }

  while @places[@position] < place { @position += 1 }
  if @places[@position] == place { @penalty(@position) } else { none }
}

// Loads the only block that could have this place, or returns false if the tier ends before it.
fn Cursor.skip_to(edit self, edit file: CheckedFile, place: Int) -> Bool {
  number = @next_block + @blocks[@next_block..].partition_point(block => block.last < place)
  if number == @blocks.size {
    @next_block = number
    return false
  }

  @load(edit file, number)
  true
}

fn Cursor.load(edit self, edit file: CheckedFile, number: Size) {
  block = @blocks[number]
  @penalties_at = packing.packed_size(block.count, block.gap_width)
  size = @penalties_at + packing.packed_size(block.count, @tier.penalty_width)
  file.read_into(block.at, edit @bytes[..size])

  var place = block.previous_last
  for i in 0..Int(block.count) {
    place += 1 + packing.unpack(@bytes, i * block.gap_width, block.gap_width)
    @places[i] = Place.of(place) else fail BadIndex.malformed
  }

  // `seek` relies on this to stop inside the block.
  if place != block.last { fail BadIndex.malformed }
  @last = place
  @position = 0
  @next_block = number + 1
}

inline fn Cursor.penalty(self, position: Size) -> Size {
  width = @tier.penalty_width
  @tier.lowest + packing.unpack(@bytes, 8 * @penalties_at + position * width, width)
}
