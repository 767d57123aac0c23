// Numbered records in the index file, any of which can be read without reading the rest.
//
// Each group of 256 records is a part. It has where each record starts and where the last ends, in
// 8 bytes each, and then the records. Another part has the references to the groups.
import cores
import file_changes { Writer }
import io
import masks
import ./bad_index { BadIndex }
import ./parts { Part, PartFile, Range, load_size, reference_size }

const group_size = 256

pub type Records { pub readonly groups: Part, pub readonly count: Size }

pub const description_size = reference_size + 8

pub fn Records.describe(self, edit out: List<u8>) {
  @groups.write(edit out)
  out.put_le64(u64(@count))
}

pub fn Records.open(file: PartFile, description: [u8]) -> Records {
  require description.size == description_size

  groups = Part.read(description[..reference_size])
  count = load_size(description, reference_size)

  // So the count is in proportion to the file, and memory can be allocated by it.
  if groups.size != count.ceil_div(group_size) * reference_size or groups.size > file.size {
    fail BadIndex.malformed
  }

  Records { groups, count }
}

// `add` appends the record of that number. It's called on all cores.
pub inline fn write(
  edit out: Writer,
  count: Size,
  add: concurrent fn(Size, edit List<u8>),
) -> Records {
  firsts = List.filled_by(count.ceil_div(group_size), group => group * group_size)
  references = parts.write_all(edit out, firsts, first => {
    size = min(group_size, count - first)
    var contents = List.filled(8 * (size + 1), u8(0))
    for i in 0..=size {
      end = contents.size
      contents.store_le64(8 * i, u64(end))
      if i < size { add(first + i, edit contents) }
    }

    contents
  })

  Records { groups: parts.seal(references).write(edit out), count }
}

pub fn Records.read(self, file: PartFile, number: Int) -> List<u8> {
  if not (0 <= number < @count) { fail BadIndex.malformed }

  group = file.part_at(@groups, number / group_size)
  at = 8 * (number % group_size)
  file.read(group, range_at(file.read(group, Range { start: at, end: at + 16 }), 0))
}

pub fn Records.group_count(self) -> Size { @count.ceil_div(group_size) }

// Visits each record of one group, in order.
pub inline fn Records.read_group<E>(
  self,
  file: PartFile,
  group: Size,
  visit: fn([u8]) fails E | BadIndex | io.Error,
) {
  require group < @group_count()

  part = file.part_at(@groups, group)
  size = min(group_size, @count - group * group_size)
  offsets = file.read(part, Range { start: 0, end: 8 * size + 8 })
  ranges = List.filled_by(size, position => range_at(offsets, position))
  file.read_each(part, ranges, (_, record) => visit(record))
}

fn range_at(offsets: [u8], position: Int) -> Range {
  Range { start: load_size(offsets, 8 * position), end: load_size(offsets, 8 * position + 8) }
}

// A set of records that are to be loaded together.
pub type Selection { bits: List<u64>, count: Size }

pub fn Selection.new(among: Records) -> Selection {
  Selection { bits: List.filled(among.count.round_up(group_size) / 64, u64(0)), count: among.count }
}

pub inline fn Selection.add(edit self, number: Size) {
  if number >= @count { fail BadIndex.malformed }

  // It's usually there already, and a store would hold up the next test of the same word.
  bit = u64(1) << (number % 64)
  if @bits[number / 64] & bit == 0 { @bits[number / 64] |= bit }
}

pub fn Selection.add_all(edit self) {
  for number in 0..@count { @add(number) }
}

// Returns the positions, in their group, of the group's wanted records.
fn Selection.positions_in(self, group: Size) -> List<Size> {
  var positions = List<Size>()
  for i, word in @bits.chunk(group, group_size / 64) {
    var bits = word
    while bits != 0 {
      positions.push(64 * i + masks.first_set_bit(bits))
      bits = masks.clear_first_set_bit(bits)
    }
  }

  positions
}

// The bytes end with this many zeros, so that a short string can be copied with a fixed size.
const padding = 64

data Group { bytes: List<u8> = [], starts: List<Size> = [] }

pub type Loaded {
  groups: List<Group>,
  pub readonly count: Size,  // How many records there are, wanted or not.
}

// Starting the other cores takes about as long as loading this many records.
const few_records = 500

pub fn Records.load(self, file: PartFile, wanted: Selection) -> Loaded {
  numbers = List.filled_by(@group_count(), group => group)
  groups = if wanted.bits.sum(bits => Int(bits.count_ones())) <= few_records {
    numbers.map(group => @load_group(file, wanted, group))
  } else {
    cores.map(numbers, group => @load_group(file, wanted, group))
  }

  Loaded { groups, count: @count }
}

fn Records.load_group(self, file: PartFile, wanted: Selection, number: Size) -> Group {
  positions = wanted.positions_in(number)
  first = positions.first() else return Group {}
  last = positions[positions.size - 1]
  part = file.part_at(@groups, number)
  offsets = file.read(part, Range { start: 8 * first, end: 8 * last + 16 })
  ranges = positions.map(position => range_at(offsets, position - first))

  var group = Group { starts: List.filled(last + 1, 0) }
  group.bytes.reserve(
    min(ranges.sum(range => (range.end - range.start).clamp(0, part.size)), part.size) + padding
  )
  file.read_each(part, ranges, (i, record) => {
    group.starts[positions[i]] = group.bytes.size
    group.bytes.extend(record)
  })

  group.bytes.grow_by(padding, 0)
  group
}

// Returns the bytes of a record that was wanted, and some more after them.
pub inline fn Loaded.bytes_from(self, number: Size) -> [u8] {
  group = @groups.get(number / group_size) else fail BadIndex.malformed
  group.bytes[(group.starts.get(number % group_size) else fail BadIndex.malformed)..]
}
